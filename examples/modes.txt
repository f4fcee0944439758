J/psi -> e+ e-
J/psi -> mu- mu+
X -> [J/psi -> mu+ mu-] [J/psi -> e- e+]
J/psi -> pi+ pi- pi0
