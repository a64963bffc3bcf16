;; Lines are:  cast NUMBER NAME,  day NAME,  locked day NAME,  shelf,
;;             away CAST NUMBERS    for those who cannot work on that day,
;;             SCENE | SET | CAST NUMBERS | PAGES    for a strip, and
;;             # NOTE    for a note on the character, day or strip above it.
# The Lighthouse, week one
cast 1 Mara
cast 2 Elias
cast 3 Harbormaster
cast 4 Zoë

day Mon 8 Mar
# Crew call 07:00 at the cottage.
4    | INT. KITCHEN - DAY                   | 1, 2       | 2 3/8
       # The kettle has to boil on cue.
11   | INT. KITCHEN - NIGHT                 | 1          | 5/8
12A  | EXT. COTTAGE YARD - DAY              | 1, 4       | 1 4/8

day Tue 9 Mar
7    | INT. LAMP ROOM - NIGHT               | 2          | 1 7/8
12   | INT. SPIRAL STAIR - NIGHT            | 1, 2       | 3/8
19   | INT. LAMP ROOM - DAY                 | 1, 2, 4    | 3

day Wed 10 Mar
away 3
1    | EXT. CLIFF PATH - DAY                | 1          | 2/8
22   | EXT. CLIFF PATH - NIGHT              | 2, 4       | 1 1/8

locked day Thu 11 Mar
# The harbor is ours on this day only.
2    | EXT. PIER - DAY                      | 1, 3       | 2 2/8
15   | INT. HARBOR OFFICE - DAY             | 2, 3       | 1 6/8
24   | EXT. PIER - NIGHT                    | 1, 2, 3, 4 | 7/8

day Fri 12 Mar
9    | INT. BOATHOUSE - DAY                 | 2, 4       | 2 5/8
17   | EXT. BEACH - DAY                     | 4          | 4/8

shelf
14   | EXT. ROWING BOAT - NIGHT             | 1, 2       | 1 3/8
       # Needs the safety boat.
25   | EXT. LIGHTHOUSE - NIGHT              |            | 1/8
