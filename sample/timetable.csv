train,type,station,platform,arrive,depart
101,local,unabara,1,,8:00
101,,sakuradai,1,8:02,8:02:30
101,,wakaba,1,8:04:30,8:05
101,,nakagawa,1,8:07,8:10:30
101,,matsukaze,1,8:12:30,8:13
101,,midorino,1,8:15,8:18
101,,takamori,1,8:20,8:20:30
101,,yunosawa,1,8:23,
201,express,unabara,2,,8:04
201,,nakagawa,2,8:08:30,8:09:30
201,,takamori,1,8:14:30,8:15
201,,yunosawa,2,8:17:30,
301,limited,unabara,2,,8:09
301,,nakagawa,pass,,8:13
301,,midorino,pass,,8:16:30
301,,yunosawa,1,8:20,
103,local,unabara,2,,8:10
103,,sakuradai,1,8:12,8:12:30
103,,wakaba,1,8:14:30,8:15
103,,nakagawa,1,8:17,
102,local,yunosawa,2,,8:03
102,,takamori,2,8:05:30,8:06
102,,midorino,2,8:08,8:08:30
102,,matsukaze,2,8:10:30,8:11
102,,nakagawa,3,8:13,8:13:30
102,,wakaba,2,8:15:30,8:16
102,,sakuradai,2,8:18,8:18:30
102,,unabara,1,8:20:30,
