# The group's own synonyms and abbreviations.
synonym: "animal" = CAT, DOG
synonym: "celebrity" = STAR, NAME, IDOL
synonym: "under pressure" = STRESSED
synonym: "world" = PLANET, EARTH
synonym: "boy" = LAD, SON
synonym: "not seeing" = BLIND
synonym: "window covering" = CURTAIN, BLIND

abbreviation: "exercise" = PE, PT
abbreviation: "right" = R, RT
abbreviation: "time" = T
abbreviation: "old" = O
abbreviation: "seconds" = S

homophone: "read" = RED, REED
