drive rack    in town holds 500 GB
drive shuttle in hill holds 100 GB
drive vault   in hill holds 500 GB
rule 2 copies in 2 buildings
at 0  unplug vault
at 0  record dub 60 GB on shuttle
at 50 free shuttle
at 80 plug vault
