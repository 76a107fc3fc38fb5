precinct,district,size,turnout
Mill Road,North,1250,62%
Dockside,North,430,48%
Old Town,South,875,71%
Hillcrest,East,1250,55%
Farm Lane,South,97,80%
