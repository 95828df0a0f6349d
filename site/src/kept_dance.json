{"name":"Old jig","rank":1,"recording":{"opening":{"dance":{"doll":{"hips":{"x":645,"y":326.7966056041478},"body":{"x":0,"y":1},"velocity":{"x":0,"y":14.464917804500681},"legs":[{"build":{"length":84,"moments":{"x":160,"y":84,"z":8.4},"inertias":{"x":12240,"y":6125,"z":338},"tip_overhang":5,"joints":[{"least":-1.9,"most":1.1,"friction":8800},{"least":0.06,"most":2.1,"friction":2400},{"least":-0.45,"most":0.17,"friction":200}]},"pose":{"upper":{"x":0.0826530204005568,"y":0.9965783853860494},"lower":{"x":-0.18008616557340226,"y":0.9836508389510321},"tip":{"x":-0.002702648732784343,"y":0.9999963478382444}},"spin":{"x":0.23502830501385075,"y":1.9219343828906585,"z":1.161228809229355}},{"build":{"length":84,"moments":{"x":160,"y":84,"z":8.4},"inertias":{"x":12240,"y":6125,"z":338},"tip_overhang":5,"joints":[{"least":-1.9,"most":1.1,"friction":5500},{"least":0.06,"most":2.1,"friction":1500},{"least":-0.45,"most":0.17,"friction":200}]},"pose":{"upper":{"x":0.9732227899272387,"y":0.22986387529631946},"lower":{"x":0.943635226497002,"y":0.3309872494733773},"tip":{"x":0.9952565439979638,"y":-0.09728520765886803}},"spin":{"x":-0.043487035871382015,"y":-4.440254823270751,"z":-0.9137265981905437}}],"arms":[{"build":{"length":56,"moments":{"x":84,"y":36.4,"z":3},"inertias":{"x":4180,"y":1670,"z":60},"tip_overhang":0,"joints":[{"least":-3.141592653589793,"most":3.141592653589793,"friction":22400},{"least":-1.5,"most":-0.2,"friction":1500},{"least":-0.4,"most":0.4,"friction":100}]},"pose":{"upper":{"x":0.1742390272954837,"y":0.9847033875066765},"lower":{"x":0.5489388800805575,"y":0.8358624922413395},"tip":{"x":0.3600299897360203,"y":0.9329407304275449}},"spin":{"x":-5.057452299880866,"y":-8.03918898042635,"z":-3.163164147742208}},{"build":{"length":56,"moments":{"x":84,"y":36.4,"z":3},"inertias":{"x":4180,"y":1670,"z":60},"tip_overhang":0,"joints":[{"least":-3.141592653589793,"most":3.141592653589793,"friction":14000},{"least":-1.5,"most":-0.2,"friction":1500},{"least":-0.4,"most":0.4,"friction":100}]},"pose":{"upper":{"x":0.6883225166078081,"y":0.7254047926025123},"lower":{"x":0.9210072931063691,"y":-0.3895453324645012},"tip":{"x":0.6965939998544528,"y":-0.7174655388008366}},"spin":{"x":3.6511297458420198,"y":2.4642329740983175,"z":2.4772101262320847}}]},"plank":{"bend":-8.186825006460767,"speed":164.6708824120703},"held":{"height":0,"lean":0},"is_lifted":[false,false,true,true],"last_gaps":[2.8267838059196038,1.9637622379655113,127.96080983570141,180.7968761354909]},"is_flying":[false,true]},"strokes":[{"at":0,"finger":"thump"},{"at":400,"finger":"pat"},{"at":800,"finger":"thump"},{"at":1200,"finger":"pat"},{"at":1600,"finger":"thump"},{"at":2000,"finger":"pat"},{"at":2400,"finger":"thump"},{"at":2800,"finger":"pat"}],"shifts":[{"at":200,"hold":{"height":-30,"lean":-60}},{"at":550,"hold":{"height":10,"lean":40}},{"at":1000,"hold":{"height":-30,"lean":-60}},{"at":1350,"hold":{"height":10,"lean":40}},{"at":1800,"hold":{"height":-30,"lean":-60}},{"at":2150,"hold":{"height":10,"lean":40}},{"at":2600,"hold":{"height":-30,"lean":-60}},{"at":2950,"hold":{"height":10,"lean":40}}],"length":3200,"steps":2}}
