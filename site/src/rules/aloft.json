{"dance":{"doll":{"hips":{"x":645,"y":290.15250250000025},"body":{"x":0,"y":1},"velocity":{"x":0,"y":-8.16360598073543e-12},"legs":[{"build":{"length":84,"moments":{"x":160,"y":84,"z":8.4},"inertias":{"x":12240,"y":6125,"z":338},"tip_overhang":5,"joints":[{"least":-1.9,"most":1.1,"friction":8800},{"least":0.06,"most":2.1,"friction":2400},{"least":-0.45,"most":0.17,"friction":200}]},"pose":{"upper":{"x":0.022992363942025355,"y":0.9997356406572477},"lower":{"x":-0.03701072013212094,"y":0.99931486859513},"tip":{"x":-0.2055984772930044,"y":0.9786364320496136}},"spin":{"x":-0.022394078745956766,"y":0.014163378219488822,"z":-0.008679502712252596}},{"build":{"length":84,"moments":{"x":160,"y":84,"z":8.4},"inertias":{"x":12240,"y":6125,"z":338},"tip_overhang":5,"joints":[{"least":-1.9,"most":1.1,"friction":5500},{"least":0.06,"most":2.1,"friction":1500},{"least":-0.45,"most":0.17,"friction":200}]},"pose":{"upper":{"x":0.03372957492904457,"y":0.9994309960047798},"lower":{"x":-0.02629613761240416,"y":0.9996541967834025},"tip":{"x":-0.19504976174037303,"y":0.9807933474718433}},"spin":{"x":0.015553460530361645,"y":0.00544214767528535,"z":-0.016641435451185002}}],"arms":[{"build":{"length":56,"moments":{"x":84,"y":36.4,"z":3},"inertias":{"x":4180,"y":1670,"z":60},"tip_overhang":0,"joints":[{"least":-3.141592653589793,"most":3.141592653589793,"friction":22400},{"least":-1.5,"most":-0.2,"friction":1500},{"least":-0.4,"most":0.4,"friction":100}]},"pose":{"upper":{"x":-0.06020738635692925,"y":0.9981858898161542},"lower":{"x":0.13928011846272204,"y":0.9902530225154631},"tip":{"x":0.00014848848466967446,"y":0.999999988975585}},"spin":{"x":0.004809452612052564,"y":-0.00840856675092222,"z":0.011749813657898851}},{"build":{"length":56,"moments":{"x":84,"y":36.4,"z":3},"inertias":{"x":4180,"y":1670,"z":60},"tip_overhang":0,"joints":[{"least":-3.141592653589793,"most":3.141592653589793,"friction":14000},{"least":-1.5,"most":-0.2,"friction":1500},{"least":-0.4,"most":0.4,"friction":100}]},"pose":{"upper":{"x":-0.06075076831804043,"y":0.9981529663076537},"lower":{"x":0.13874783953023845,"y":0.9903277422276381},"tip":{"x":-0.0006905520524499153,"y":0.9999997615689031}},"spin":{"x":0.0032803501948631235,"y":-0.009670769286460865,"z":0.009391967295840346}}]},"plank":{"bend":0,"speed":0},"held":{"height":85,"lean":0},"is_lifted":[true,true,true,true],"last_gaps":[45.02730628661675,34.13058699008752,44.84412125898041,34.506483886740625]},"is_flying":[false,false]}
