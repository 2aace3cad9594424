# Jacques Mazoyer's table of 1987. It has 6 states, and flashes at tick 2n-2 for every n above 1.

... -> ., ..G -> ., ..B -> ., ..C -> ., ..| -> .
G.. -> C, G.G -> A, G.A -> ., G.B -> ., G.C -> ., G.| -> A
A.. -> G, A.G -> C, A.A -> ., A.B -> ., A.C -> ., A.| -> C
B.. -> ., B.G -> ., B.A -> ., B.B -> ., B.C -> ., B.| -> .
C.. -> A, C.G -> G, C.A -> ., C.B -> ., C.C -> ., C.| -> G
|.. -> .

.GA -> G, .GB -> G, .GC -> G
GG. -> B, GGG -> *, GGB -> G, GGC -> G, GG| -> *
AG. -> B, AGB -> G, AGC -> G
BG. -> B, BGG -> G, BGB -> G, BGC -> G, BG| -> G
CG. -> A, CGG -> A, CGB -> G, CGC -> G, CG| -> A
|G. -> A, |GG -> *, |GB -> G, |GC -> G

.AA -> A, .AB -> ., .AC -> G
GAG -> C, GAC -> C, GA| -> C
AA. -> A, AAG -> B, AAA -> A, AAB -> B, AAC -> C, AA| -> *
BA. -> G, BAG -> C, BAB -> G, BAC -> C, BA| -> C
CA. -> A, CAA -> A
|AA -> *, |AC -> G

.BG -> B, .BA -> G, .BB -> B, .BC -> .
GB. -> C, GBG -> G, GBA -> C, GBC -> B, GB| -> G
AB. -> G, ABA -> B, ABB -> B, ABC -> .
BB. -> G, BBG -> B, BBA -> A, BBB -> B, BBC -> C
CB. -> ., CBG -> ., CBA -> A, CB| -> .

.C. -> C, .CG -> G, .CA -> A, .CB -> G, .CC -> C
GC. -> B, GCG -> B, GCB -> B, GC| -> B
AC. -> B, ACG -> B, ACB -> B, AC| -> B
BC. -> C, BCG -> G, BCC -> C, BC| -> G
CC. -> C, CCG -> B, CCA -> A, CCB -> B, CCC -> C
