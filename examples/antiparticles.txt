# A particle and its antiparticle on each line.
B0    anti-B0
D*+   D*-
D+    D-
D0    anti-D0
K+    K-
pi+   pi-
mu+   mu-

# These are their own antiparticles.
J/psi J/psi
K_S0  K_S0
pi0   pi0
gamma gamma
