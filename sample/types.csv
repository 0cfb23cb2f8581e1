type,ja,en
local,各駅停車,Local
express,急行,Express
limited,特急,Limited Express
