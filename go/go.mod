module phrasebook

go 1.24
