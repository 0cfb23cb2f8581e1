language,phrase,seconds
ja,1,0.37
ja,10分,0.91
ja,11分,0.91
ja,12分,0.91
ja,13分,0.91
ja,15分,0.91
ja,16分,0.91
ja,18分,0.91
ja,2,0.37
ja,20分,0.91
ja,2分,0.64
ja,3,0.37
ja,3分,0.64
ja,4分,0.64
ja,5分,0.64
ja,6分,0.64
ja,8分,0.64
ja,8時,0.64
ja,9分,0.64
ja,が先に発車します,1.56
ja,が先に着きます,1.29
ja,ちょうど,0.62
ja,で,0.23
ja,です,0.36
ja,では,0.36
ja,にお乗り換えください,1.68
ja,の通過待ちをいたします,1.95
ja,へは,0.36
ja,まで、この電車が先に着きます,2.48
ja,中川,0.64
ja,停車駅は,1.04
ja,各駅停車,1.18
ja,急行,0.64
ja,松風,0.64
ja,桜台,0.64
ja,海原,0.64
ja,湯ノ沢,0.77
ja,特急,0.64
ja,番線,0.64
ja,番線の,0.77
ja,番線の電車は,1.44
ja,発,0.37
ja,発の,0.50
ja,終点まで各駅に止まります,2.36
ja,緑野,0.64
ja,若葉,0.64
ja,行きです,0.76
ja,高森,0.64
ja,黄色い線の内側でお待ちください,2.89
en,1,0.40
en,2,0.40
en,3,0.40
en,8,0.40
en,:00,0.71
en,:02,0.71
en,:03,0.71
en,:04,0.71
en,:05,0.71
en,:06,0.71
en,:08,0.71
en,:09,0.71
en,:10,0.71
en,:11,0.71
en,:12,0.71
en,:13,0.71
en,:15,0.71
en,:16,0.71
en,:18,0.71
en,:20,0.71
en,At,0.27
en,Express,0.57
en,For,0.33
en,It stops at,0.81
en,It stops at every station,1.65
en,Limited Express,1.05
en,Local,0.45
en,Matsukaze,0.69
en,Midorino,0.63
en,Nakagawa,0.63
en,Please wait behind the yellow line,2.19
en,Sakuradai,0.69
en,Takamori,0.63
en,The next train from platform,1.83
en,This train arrives first as far as,2.19
en,Unabara,0.57
en,Wakaba,0.51
en,Yunosawa,0.63
en,and,0.33
en,arrives first,0.93
en,change at,0.69
en,for,0.33
en,from platform,0.93
en,is the,0.51
en,leaves first,0.87
en,on platform,0.81
en,the,0.33
en,this train waits for the,1.59
en,to pass,0.57
en,to the,0.51
