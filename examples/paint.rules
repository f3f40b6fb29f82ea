# Mixing advice for the letdown tank, as the operators gave it.

input batch in cP from 0 to 2000
  thin: falls from 400 to 800
  normal: rises from 400 to 800, falls from 1000 to 1400
  thick: rises from 1000 to 1400

input surface in mm from 0 to 60
  barely foaming: falls from 5 to 20
  frothy: rises from 5 to 20, falls from 25 to 40
  foaming over: rises from 25 to 40

input temperature in °C from 10 to 70
  warm: rises from 35 to 55

state skinning
  likely

output stirring in rpm from -60 to 60
  much slower: falls from -50 to -20
  a little slower: rises from -40 to -20, falls from -20 to 0
  unchanged: rises from -15 to 0, falls from 0 to 15
  a little faster: rises from 0 to 20, falls from 20 to 40

rule loosen: if batch is thick and surface is barely foaming then stirring is a little faster
rule calm: if surface is frothy and batch is not thick then stirring is a little slower
rule rescue: if surface is foaming over then stirring is much slower
rule hold:
  if (batch is thin or batch is normal) and surface is barely foaming
  then stirring is unchanged

# These two are chained: one spots the risk, and the other acts on it.
rule skin: if batch is thick and temperature is warm then skinning is likely
rule cool: if skinning is likely then stirring is a little slower
