import /notation { format_pattern, parse_pattern, parse_table }

fn conjugate_of(pattern: Str) -> Text {
  table = parse_table("B0 anti-B0\nD+ D-\nK+ K-\npi+ pi-\npi0 pi0\nK_S0 K_S0")
  format_pattern(table.conjugate(parse_pattern(pattern)))
}

test "conjugation reaches every depth, even below a particle that is its own antiparticle" {
  expect conjugate_of("B0 -> [D- -> [K_S0 -> pi+ ...] pi- pi0] K+")
    == "anti-B0 -> [D+ -> [K_S0 -> pi- ...] pi+ pi0] K-"
}

test "the names after `only` are conjugated too, and the arrows are kept" {
  expect conjugate_of("B0 -> [D- => K+ ... only pi- pi0] ... only pi+")
    == "anti-B0 -> [D+ => K- ... only pi+ pi0] ... only pi-"
  expect conjugate_of("B0 -> K+ ... only eta") fails NotInTable { name: "eta" }
}

test "a particle that isn't in the table has no conjugate" {
  expect conjugate_of("B0 -> [D- -> mu- ...] K+") fails NotInTable { name: "mu-" }
}

test "a pair may be repeated, but not contradicted" {
  var table = parse_table("pi+ pi-")
  table.pair("pi-", "pi+")
  expect table.pair("pi+", "pi+") fails AlreadyPaired { name: "pi+", partner: "pi-" }
  expect table.pair("K+", "pi-") fails AlreadyPaired { name: "pi-", partner: "pi+" }
  expect table == parse_table("pi+ pi-")
}
