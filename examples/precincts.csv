precinct,size,turnout
Mill Road,1250,62%
Dockside,430,48%
Old Town,875,71%
Hillcrest,1250,55%
Farm Lane,97,80%
