// Points that make a search slow if it always admits the farthest. A beam search chose each one to
// be the farthest at its turn, and yet to leave as much room as it could for more. They take a pass
// each, if the search starts from the first.

pub const slow_for_farthest: List<[F64; 3]> = [
  [0.36249049655852905, 0.16115533745503713, -0.9179485808663272],
  [-0.20224456578031424, 0.003722670640928627, 0.15203371796944376],
  [0.6176790390377211, -0.6056038856305292, -0.16057511965959895],
  [0.41581359626687725, 0.8234850948316054, 0.0037466387842305937],
  [-0.48024350877014843, 0.328003985516678, -0.27259378887007957],
  [0.18390971262787506, -0.5582377526385633, -0.8084857360011338],
  [0.15541488805945475, -0.7669019694573118, -0.20110657649536598],
  [0.29874047512299745, -0.7844750778603548, -0.4467467459231737],
  [0.14249272811279606, 0.8304337387606737, -0.5312473160524018],
  [-0.40213099798520324, 0.4326896581706018, -0.013649716688130753],
  [-0.0005714880681779166, 0.8380254826298473, -0.22876019990303287],
  [0.3302873307861297, 0.8894655392307559, -0.3121511372370455],
  [0.3017809764450149, 0.8861383467059063, -0.18566467858334282],
  [-0.21469435863352143, 0.664162063186686, -0.018301219435350236],
  [0.2353354859859187, 0.8131210028043322, 0.05832588662182275],
  [0.23179382255425318, -0.7884625537535868, -0.41799867132140633],
  [0.3576382312387908, 0.7895010906040221, 0.10081980939118013],
  [0.2970591466094021, -0.7914271067575884, -0.4127411651452647],
  [-0.08788868248916559, 0.7629665928461012, -0.05305553332276966],
  [0.018203496195741464, 0.839557391118638, -0.17832448986390226],
  [0.11025256576747675, 0.8499253919848663, -0.09838940074166758],
  [0.1786270188750798, 0.8793037055762044, -0.18937073046918462],
  [0.22795715562756474, 0.8295264141756603, 0.019426950361877637],
  [0.22462221585507375, 0.8742712701692305, -0.12951215674834649],
  [0.27402932931526863, 0.8881792267940299, -0.20237299162658556],
  [0.25316993108805164, 0.8451193300433492, -0.017575584563194135],
  [0.2901351730346952, 0.8853637088384159, -0.17904984000050214],
  [0.20889955784233638, 0.8624013956282863, -0.08449245559742971],
  [0.21709044773757907, 0.8740704361872533, -0.1316282737304427],
  [0.2571055109195375, 0.8854774130018734, -0.18448832070194685],
  [0.284222814345342, 0.8866431667528523, -0.18858736314004557],
  [0.2701693518911917, 0.8763120717249601, -0.12807527832310608],
  [0.23656662459334957, 0.8790668222118491, -0.15020325994750247],
  [0.27014109813797815, 0.8834638294470498, -0.1677777270942542],
  [0.28279670453760747, 0.883769835701658, -0.16845100801419136],
  [0.2861551464532533, 0.8857411568445531, -0.18176364524198724],
  [0.21337263291142966, 0.8834907286696885, -0.19118163334584287],
  [0.2525166131078454, 0.8865869978125827, -0.19460286216260791],
  [0.24042424948859714, 0.8799428920837695, -0.15384365257548316],
  [0.2494516280277933, 0.8825707669928352, -0.16684324855347593],
  [0.2687419913149993, 0.8857832621079261, -0.18397018491930395],
  [0.26807542376795485, 0.8865715660711359, -0.19008533315706314],
  [0.28020351320401493, 0.8859384201290618, -0.18355171957030847],
  [0.25034403845216047, 0.8813007292832616, -0.1587171653575137],
  [0.2682291507737583, 0.883321358675433, -0.1671664028700083],
  [0.2786210057324975, 0.8847444748248988, -0.17522679215674758],
  [0.28282281651290764, 0.8856247071080504, -0.1810767327707841],
  [0.282058260137826, 0.8861902738844446, -0.1852759508600249],
  [0.28494914903015317, 0.8858007916090831, -0.18224083450174133],
  [0.28316918348120307, 0.88579067190605, -0.1822568780033341],
  [0.2382122633398267, 0.8840560967086446, -0.18108711084539536],
  [0.26507111956372253, 0.8866700900361951, -0.19151939060644446],
  [0.2712594292421832, 0.8861795154470015, -0.1864809651234923],
  [0.29703680861017623, -0.7913977931314193, -0.41295628700577297],
  [0.2494138182046907, 0.8825183998377366, -0.16652086009091357],
  [0.27735107464003567, 0.884989916693643, -0.17704380412479065],
  [0.2745630800614862, 0.8856706849758067, -0.18221309981287226],
  [0.2816949173832986, 0.8856298629355659, -0.18118853094642878],
  [0.27871044498038855, 0.8859790947432669, -0.18398951751160955],
  [0.2801297283248667, 0.88593648861026, -0.18354384133141982],
  [0.2822503135516192, 0.8857371900361892, -0.1819260506704953],
  [0.2832044405322953, 0.8857001338596964, -0.18159813920207296],
  [0.2826951591518452, 0.8857259919793804, -0.181816087545087],
  [0.2819036580494146, 0.8858083777798389, -0.1824672789828528],
]
