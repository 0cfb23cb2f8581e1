station,from,to,seconds
,,,120
nakagawa,1,2,30
unabara,,,45
