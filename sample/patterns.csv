topic,priority,ja,en
departure,required,{platform}番線の電車は、{time}発、{type}、{destination}行きです。,The next train from platform {platform} is the {time} {type} for {destination}.
every_station,1,終点まで各駅に止まります。,It stops at every station.
skips,required,停車駅は、{stops}です。,It stops at {stops}.
first_as_far_as,3,{at}まで、この電車が先に着きます。,This train arrives first as far as {at}.
connection,2,{stations}へは、{at}で、{other_platform}番線の{other_type}にお乗り換えください。,"For {stations}, change at {at} to the {other_type} on platform {other_platform}."
wait_for,4,{stations}へは、{other_platform}番線、{other_time}発の{other_type}が先に着きます。,"For {stations}, the {other_time} {other_type} from platform {other_platform} arrives first."
passed,5,{at}で、{other_type}の通過待ちをいたします。,At {at} this train waits for the {other_type} to pass.
overtaken,6,{at}では、{other_type}が先に発車します。,At {at} the {other_type} leaves first.
departure,7,黄色い線の内側でお待ちください。,Please wait behind the yellow line.
