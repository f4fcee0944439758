D0 -> K- pi+ pi0
D0 -> [rho+ -> [pi0 -> gamma gamma] pi+] K-
anti-D0 -> [K*+ -> K+ pi0 gamma] pi- gamma
D0 -> K- pi+ pi0 [pi0 -> gamma gamma]
