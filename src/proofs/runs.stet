// Why it's enough to search among whole runs: a rising way takes its options from rising runs.
part of assignments

// Whether these runs are in order, and hold just the options before `end`.
spec fn are_runs(options: [ParticleId], runs: [Run], end: Int) -> Bool {
  end <= options.size
    and (every run in runs {
      run.start < run.end <= end
        and every option in run.start..run.end { options[option] == run.daughter }
    })
    and (every i in 0..runs.size {
      every j in 0..i { runs[j].end <= runs[i].start }
    })
    and every option in 0..end {
      any run in runs { run.start <= option < run.end }
    }
}

spec fn are_by_run(places: [Place], runs: [List<Run>], by_run: [Place]) -> Bool {
  runs.size == places.size and by_run.size == places.size and every i, place in places {
    are_runs(place.options, runs[i], place.options.size)
      and by_run[i].kind == place.kind
      and by_run[i].options == runs[i].map(run => run.daughter)
      and every j, other in places {
        if other.options == place.options { runs[j] == runs[i] }
      }
  }
}

// Whether these are choices for this many places, each from the run that's chosen for its place.
spec fn is_within(runs: [List<Run>], chosen: [Size], choices: [Size], size: Int) -> Bool {
  choices.size == size and size <= chosen.size and size <= runs.size and every i in 0..size {
    chosen[i] < runs[i].size and runs[i][chosen[i]].start <= choices[i] < runs[i][chosen[i]].end
  }
}

proof fn runs_keep_validity(
  places: [Place],
  runs: [List<Run>],
  by_run: [Place],
  chosen: [Size],
  choices: [Size],
) {
  require are_by_run(places, runs, by_run), is_valid(by_run, chosen)
  require is_within(runs, chosen, choices, places.size)
  claim is_valid(places, choices)
}

spec fn run_of(runs: [Run], option: Int) -> Int {
  claim if any run in runs { run.start <= option < run.end } {
    0 <= result < runs.size and runs[result].start <= option < runs[result].end
  }

  runs.find_where(run => run.start <= option < run.end) else 0
}

proof fn way_has_runs(places: [Place], runs: [List<Run>], by_run: [Place], way: Choices) {
  require are_by_run(places, runs, by_run), kinds_agree(places), is_rising_way(places, way)
  claim kinds_agree(by_run)
  claim any chosen: Choices {
    is_rising_way(by_run, chosen) and is_within(runs, chosen, way, places.size)
  }

  spec chosen = range_list(0, way.size).map(at => Size(run_of(runs[at], way[at])))
  prove is_within(runs, chosen, way, places.size)
  prove every i in 0..way.size { by_run[i].options[chosen[i]] == places[i].options[way[i]] }
}
