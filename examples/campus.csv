kind,from,to,department,note
exact,/fees.html,/bursar/fees,Bursar,2004 redesign
exact,/bursar/fees,/phys/tuition,Physics,
folder,/phys/,/science/physics/,Physics,Merged into Science
folder,/~jones/,https://jones.example/,Law,Retired in 2011
folder,/news/,/news/archive/,Press,"A mistake, since it moves a folder into itself"
