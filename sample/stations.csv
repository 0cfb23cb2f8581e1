station,ja,en,platforms
unabara,海原,Unabara,1 2
sakuradai,桜台,Sakuradai,1 2
wakaba,若葉,Wakaba,1 2
nakagawa,中川,Nakagawa,1 2 3
matsukaze,松風,Matsukaze,1 2
midorino,緑野,Midorino,1 2
takamori,高森,Takamori,1 2
yunosawa,湯ノ沢,Yunosawa,1 2
