# A studio on Orange Street, with a vault in Stony Hill and an engineer who lives in Portmore.
# The sessions add up to 570 GB, which is more than any one drive holds.
drive console in orange-street holds 300 GB keeps 150 GB free
drive rack    in orange-street holds 500 GB
drive vault   in stony-hill    holds 500 GB
drive shuttle in stony-hill    holds 250 GB
drive satchel in portmore      holds 350 GB keeps 80 GB free

rule 2 copies in 2 buildings
at 0   record rocksteady-horns 80 GB on console
at 10  record sunday-dub 60 GB on console
at 20  unplug satchel
at 40  record nyabinghi-drums 120 GB on console

# Masters get a third copy.
rule 3 copies in 2 buildings
at 80  record blue-mountain-master 90 GB on console
at 100 plug satchel

rule 2 copies in 2 buildings
at 120 record mento-field-tapes 70 GB on satchel
at 160 unplug vault
at 160 record dancehall-riddim 150 GB on console

# The shuttle is wanted for a tour, while the vault is still switched off.
at 170 free shuttle
at 220 plug vault
