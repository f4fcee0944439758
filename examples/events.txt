# One event on each line.
collision -> [D*+ -> [D0 -> K- pi+] pi+] [D- -> pi- K+ pi-]
collision -> [D*- -> pi- [anti-D0 -> pi- K+]] [D+ -> [K_S0 -> pi- pi+] pi+]
Upsilon(4S) -> [B0 -> [J/psi -> mu+ mu- gamma] [K_S0 -> pi+ pi-]] anti-B0
collision -> mu+ mu-
