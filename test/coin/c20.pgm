P5
128 64
255
LLLMLLLLMMNNNNNLKIJJKKKKKJIJKKMNOOPONMMNQSTTSRQONLKIHGGHIKKLLLLLLLLMMNQTX[[[ZYYZZ\\\\[YURPOMMMLLLKKJJJKJJKKLMMMLKIHHIIJKKKLLLLLLLLLLLKKKIIJJJKKKLKLMNNNNMLMOPQRQQQONKJKLORSTTRQONLJHHGGHIKKLKKLLLLLLMNQTX[[[YYYYZ[\]]\ZWSPNLKKJJJJJIIIIIIJKMNONLIHFEDEFGIJKLLLLLLLLLKKIHFFEFGHIJKMNNOONOOOPRTUUTRPOLJIIKNRSTSQPOMJIGGFGIIKKLLLLLLLKLMNQUX[[[ZYXYZ[\]^\ZWSPNKJIHIIJIJIHHHIIJMNNOLJGECCBCEGIKKLLLLLLLLLKHGECBCCDFHKLNNNNNOPQRTVWWURPMLIHHJNQRRRQOMJHGFFFGHIJKLLLLLLLLLMOQTXZ[[ZXXXYZZ\\\ZWSPMKIHHHIIJJJIGHHIKLNONMJHECBBBDGIKKLLLLLLLLKJHEC@@@ACEHILMMMLMNPRTUVWWTROMJHGGIMOQQQOMKIGEEEEGHIKKKLLLLLLLLMNQTWY[ZYYXXWYY[[ZYVSOMKIGGGIJLLKJIHHIJLNONMKHFDBBBEGIKKLLLLLLLLKJIEB@??@BCGIKLLKKLNPSTTWVUSQMKIFFFHKNPPONLIGEDDDEGHIJKLLLLLMLLLMNPSVXYYYXXWWWWYYXVTQOLJHGFGHKLMMLJIIJKLMNNMKHFEDCCFHIKLLLLLLLLLKJIFB@??@BDGIKKKKJJMPRSUUUURNLIGEDEFIMNNNLJHFDCCDEFHIJKLLLLLLLLLMNORTVWWWVVVUTUVVUSQOLJHFFDFHKMNMMLKJJKLMNNMLJIGGGGHIKKLLLLMLLLLLJIGCA@ABDFGJKKJIJJKOQSSTTROLIGDCBCFHJLMMLIGECBCCEFHIKKLLLLLLKLLMMOQRTTUTTTSRRQRQPNMJIGEDCCDGJMOOONLKJKLMNMNMKKJKKLLLLLLLLLLLLLLLKIHFCCBCFGIIJJJIIIKOPQRRQPMIFDBA@ACFIKKLKJFDBAABDEHIKJLMLLLLMLLLMMOPQQQQQPPNMMMMLJHFEDBAABCEILOPPOMKJJKLMNNNNNNOPPONMLKLLLLLLLLLKKIHFEEEGHIIIIIHHIJLNOOOOMJHEBA@@@BEIJLLKJGDBABABDFHJKLKLLLLLKMLLMNNOOOOMLLJIHHHGEECBB@??@BEILPRQQOLJIJKLNOPPQRSTTRPNMLLLLLLLLLLLKJIHGFGGHHHIHHGGGIKLMMMKKIECB@@?@BEHJLLLJHDBA@ABBFGIKKLLLLLLLLLLLMMMMLLKIHFFEDDCBAAA@@?>@BEJNPRSQOLJIIJMOPRSTUVWUSQOMLLLLLMLLLLLLKJJHHGHGGHGGGFFFHIJKKJIHFEDBBA@ACEHKLLLKIECA@@AADFHKKLLLKLLLLLLLKKKJJIHGEDCBBAAAAAAA@@@BDHLORSTSPMJIIKMOQSUVXXXWTPOMMLMLLLLLLLLLLKJJIHHGGGHIGFEFGHHIGGFEEEDCCBCCEGIKLLLKHFDBA@@@BEHJKLKLLLLLLLLLKJJIHHGEDBAABAAAABBBBBCDGJNQSUUTQMIIJKNPRUWYYZXWTPONMMLLLLLLLLLMLLLLKJHGGHIIHGFFFGFFEDCCDEEEEDEEFGIJKKKJIGECA@?@BEHJKLLLLLLLLKKKKJJHHGGECBAA@AABCCDDDDEGILNRSTUSPLJIJKNPSVXZZYXVSROMMLLLLLLLLLLMMMMLLKJIIJJJJJHGFEDCBAABCDEFFEEFHIJKJJJHHGFDBA@ACEHJKLLLLLLLLLLKKJJJIHHFEBBAAACDDEEEFGGHJLNPQRRPNKJIJKMPRVYZZYWUSQNMLKLLLLLLLLMLMMMNMMLKKKLLLKJHGDBA@??@BDFFFGGHIIJIIIHHGGFDCCBBCFHJKLLLLMLLLLLKLLKKKKJHFDBBBCDEFFFGHHIIJKLMNNNMLJIIJKMORVYZZXWTRPNMMLLLLLLLLLLMNNNOOONNMMNNNNLJFC@>>=>?BDEFGGHIIJIHHGFFFFGEFDDEEGIKKLLLLLLLLLLMMMNNNNMJIFDCCDEFGFGGIIIIHHGHHIJIHHIHJKLNRUXXXWUSRPOMLMLLLLLLLMMLMOPPPQPOOOOOPOMJGB><;;<?BDGGHHHIJJIHGFFEFGGGGFEFFHJJLLLLKLLLLLLMOPQQQQPMKHEDDDFGGGGHJJIHGECCDDEEFFGHJJLNPTVWWVTSQONMLLKLLKLLLLLMOPQRRRQPPOPPPPNKGB?;:;<>BDGIIIJJKJIHGEEFFGHHHGGGHIJKLLLLMLLLLMNMPQSSTSQPMJGFFFGHGGHHJJJHFCA@@ABCEFGHIJKNPSUVUUSRPOMMLLLLLLLLLMMNPRSTSRQPOOOPQQNKGC?<;;=?BEHJKKLKLKJIHGFFFHHHIHGHHIJKLLLLLLLLLMMOQRTUUTRQMKIGGHHHHHHIJKJHEB?>>?ACEFGIIJKLORSUUTRPONMMLLLLLLLLLMMNQSUUTSQONNNNOONLHEA?==>@CGJLLMMNMLLJIGGGHHHHHGGGHIKKLLLKLLLLLLNOQSTTTSQPNKIIIIIIHHGIJJJHEB?>=?BDEGIIIJJLNPRSSRRPONMMLLMKLLLLLLMOQTUVTQPNMLLMNNNLJFEB@?@BDHKLNNNNNMLKJHHHHHHHHGGGHHIKLLLLLKLLLLLNPRRSRQPOMKJJJJJIHHGHIJJHEB??>@BDFHIJJJJKMPQSSRQQONMLLLKLLLLLLLNOQSUUSQOMKJKJLMMLJIFECCCEGJLNOOONOMMKJIHHHHHGGFEFFHIKKLLLLLLLLLMNOPPPONMMLLKKJJKIHFFFHIIHFB??@ADFGIKKKKKLNQSSTSRPOOMLLLLLLLLLLLMNPQSSQPMKIIIIJKLLKKIHGFGHJMNPPPPPONLKJIHHGHFFEDCDEGIKLLMLLLLLLLLMMMLKKKKKLKLKKJIHGFEDEGGGDCAAACFHJKKLLLLMPSTUUUTRPOMMLLLLLLLLLLLNOPPPOMKJHGFGGIJJLKLKJJJKNOQQRRRRPOLKJHHGGGGEDBBBDFIJLLLLLKLLLLLLKJIHGHIJKKKKKJIGFDDDEFFFEDCCDEGIKLMMNNNORTVXXWVURPNMLKLLLKLLLLLLMMNMLLJIGEEFFGHJKLMLLLMNOQSSTTTSRNMKIHHGGGGECAABCFIJKLLLLLLLLLKKJHFEEFHIJLLLKJIHFDECEEEEEEEEFHIKKNNOOOOQSVXYZYXUSQOMLLLLLLLLLKLLLMLLKJJHFEDDDEFHIKKLLLMNPRTUVVWUSQMKHGFFFGGFDBAACFIJKLLLLLLLLLLJIGEEDFHIJLLMLKIHGEEEEEEFFGGFGHIJMNOPPOPQTVYYZZZWTRPMMLLLLLMLLLLLLKKKJIHGGDCCCDDFGIIJJJLMPSUWYXXWTPMJHGFFFGFGEDBDEGIJKLLLLLLLLLKJIGDDEFHKLMNMMLKJIHGGFFEFFHGHGGGILNOPPOPPSUWY[[[YUSOMNLLLLLLLLLLLKJJIIIIGEDBAABBDEFGHHHIKNRVXYZYXTQMIGFEEFGGGFEDEGHIKKLLLKLLLLLKJIFEDEGIJMMOONOMLLKIIHGFFGHGGFFEGJMNOOOOPRTWY[\[YVSOMLLLLLLLLMLLKKJJIHIIHFDB@?@ABCDEEEFFILQUWYZYWTPLHFEEEEGHHGGFGIIKKLLLLLLLLLLKJIGFDEGIKMOQQPPPNNMKJJHGFGGHGEDDEGKLNONOPQTWXZ[[XVRPNNLLLLLLLLLLKJJIHIIIHGDB@???@ABCDCDEGJNSUXYXVTOLHFEDFEGIIIHHIIJKKKLLLLLLLLLLJIGFEFFHJMOQRRRQQONMKJIGFGGFFECCDGHKMNNOOQTVXZ[ZXURONLLLLLLLLLLLKKJJJJJJIGDB@???@AABBCBCEIMPTUUUSQOKIGEEEFGIJIIIIJJKLLLLLLLLLLKKKIGFEEFGILOQSSTSQPOMKJHGGFGFFDDDEFHJKLLMOQSVXYZXWTQOMMLLLLLLLLLKKKKKKLKKJHEB@@?@@AAABABBDGKNQRRRPOMLIGFEFFGIIIIJIJJKLLLLLLLLLLKKKIHFEDDFGKORTUUTSQOLKJGHGGGGFEEEFGHHIIKLMPSUWWWVURPNMMLLLLLLLLLLLLLLMLLLJHEBB@@AAAAAA@BBDGILNOONNMLKIHFEEFGHIJIIIJJKKLLLLLLLLLKKJIHFEDCDFJOSUUVUSQNLJIHHGGHGGGGGGHHHGHIKMORSUVUTRQONMLLLLLLLLKLLLLLLMMNMLIFDBAABBBAAAAAADFHKLMMLLKKJHGEEDFGHHHIHIIJKLLLLLLLLLLLKJIGEDCBCEINRTUUTSQMKIHHGHIHHHIIHHIFFFEGIKNQSTTSRQONMMLMLKLLLLLMKKKLKLMNMLIGDCCCCBB@A@ABCDFHJKLLLKKJIHFEDEEGHIIIHHIKKKLKLLLLLKLKKJHGECBABDIMQTUUURPMKIHHHHIIIJJKJJIGEDDEGILOQRRQQPONLLMLLLLLLLLKLKKKKKMMMLJHFDEDDCBA@@ABBDEGJKLLKKJIGGEEDEFHHIIIIIJKKKLLLLLLLLLKKJHFCA@@ADGLPRSTSRPMJIHHHIIJKKLMLLIFCBCDFHKMOPPPONNMMLLMLLLLLKLLLKKJJKKLLLKIGFFEECB@@@AACDEGIKLMMLJHFEEEEDFHIIJJKJKKKKLLLLLLKLLLKJHEBA?@ACGJMPRRRQNMJIHHHIIJKLMMLKHECAABDFHKMNONMMNMLLLMKLLLLMLLKKKJJIJKKLKJIHHGFCB@@@@BBDEFHKLMMKIFEDDCCDFHJKLMMMMMMLLLLLKLLMLLKJIECA?@ACFILNOPPONLJHHHHHIJJKLLKJGDBAAABDGIKLMMMLLLLLLLLLLLLLLLKLJJIHHIJKKKLJIHEDBA@@ABBBDFGIKLLKHFDCBBCDEIJLNOPPONMLLLLLLLLLLLKKIFECBABCEHJKMMNNLKJHGHHHHHIIIIHGECBAA@ACDGIKKLKKLLLLLLLLLLLLLLKKJIHGHHIJKMLLJIGFDBAAABBCDFHIKLLJHECBBABCFHLNPRSSQPNMLLLLLLLLLLKKIHFECCCDFGIIKLLLKJIHGHGGGGGFFEEDCBAA@?@ACFHJJJKKLKLLLLLLLLMLLLKKJIHGGGHKLMNMLJHFEDCDBBBBDFGJJKKJGEBAA@ACEILOQSUUSPOMMLLLLKLLLLLLKJHFEEEEFGHHJJJJJIHGGGGFFGFEECBBA@A@@??@ADFHIJKJKKLLLLKLKLKLLLLJJIHGGGHIKMNMLLJHGEDDCBBBEFHJKKJIGEBBA@BCFJMPSUVUTQONMLKLLLLLLLLLKJIHFGFGGGHHHIIHHHGGFEFGEFFEDBA@@@?@>>>?@CEGIIJKJKKLLLLKLLLLLLLJJIHHHHIJLMMMLLKKIGEDCBBCEFIKKJJHFEBBAABDGKNQSTUUTRONMMLLLLLLMLLLLKJIHHHGHHHHHHGHGGGGFFFEFGGEDCA@>????>=>@BDGHJJJKJLLLLLLLLLLLKLKKJIIIJJKLLLLMMMKJHFECBBCEHJKKKIGEDCBBBCFIMOQSTTTSQOMMMLMLLLLLLLLLKKJIHHHHIHIIHHHGGGGFEEEEFGFEB@@????>==>?ACFGIJKKKLLLLKLLLLLLLLKKKKKLKLLLLLLNNMMKIGEDCCDFHJKKJHFEDBBBCEGJNPRSTTSRPOMMLLLLLLLLLLMLKKJIJIIIJJIJIIHGGGHGGFFGGGGECBA@@@??>>>>ACEGIIJKKLLLLLLLLLLLLLLLLMMMNNNMMMNOPPNMJHFEDDEGIKKKIHFFEDDCDFILNQRSSTSRPOMLLLLLLLLKLLLLLJJJJJKKKKKKKJIIIJJJIHIIHHGEDCCCBAAA@@??@CEGHJJJKLLLLLLLLLLLLLMNOPPPQQQQPQQRRRQNLIGGFGHIJKKJJHGFFFEEFHJLNPQSTTSRPNMMLLLLMLLLLLLKKJJJIJLLMNNMLKKKLMMNMLLKIHFFEFFFEEDDCBAAACDFGIIJJKLLLKLLLLLMLMMOQRSSTTTTTTTUUTSPMKIHIIJJKKKJJIIHIHGGHIKLMOPRSTTRPONMLLLLLLLKLLLKKIJIJKMOPPPONMNNNOPQRQOLIHFFFGHHIIHGFEDCBCDEFGHHIJKLLLLMLLLLMNOPRSTUUVVVWWVWVVUROMKKKLLLKJJIJJJJKJKJJKLLNNPRTTSRPNMLLKLLLLMLKLLKKIIIJLNQRSSRQPPPPQSTUTRNKGFEGIJKKKKJHHEDDCDEFFGGIJKKLLLLLLMLMLNPRTUVVVWWXXWWWVURPNLMNNMLKIHIJKKLMMMLLLLMMNPRSTTRPOMLLLLLLLLLKLKKJIIIJMOQSUUTSRQRRSTVVUSOKGEFGIKLMMLLIHFDCCCEEFGHHJKLLLLKLLLLMMNOQRTTUUVWXWWWWVTRONNNNNNLJHHHHJLMNNNNMMMNNPQSTTTRPNMMLLLLLLLLKKKKKJIIKMPSUVVUTSSSSTTUVTSOKHGFHJLMMLLKJHFDDDDEFGGHJJKLLKMLLLLLLLMOPQQRSSUUVVUVUTRPNMMNOONKIGFFHJKNOPPOONNOOPRTTTTRPNMMLLLLLMLLLLKLJJKJLNQSUVVVUTTSSRRTTTQNKHGGHKLMMLKJHGFDDDEFGIIJJKKLLLKLLLLLLLNNNOPPQQRSSTTSRQOMLLLMNNMJHFEFGILNPQQQPPOPQRSSTTSQONMLLLMLLLLMLLLLKLKLNPRSUVVVVVUTSSSSSRPNKIHIJLLNMLKIHFFEFFFGIKKKKKLLMLLLLLLLMLMNOOOOPPQQQQQQONLJIIIJLLLKIGGGHKMOQRRRQPOPQQRSSSQPNMLLLLLLLLLLLLMMMNMNPQRTUVVUUUUTSRRRSQPOLKKKMNNNMLKIHGGFGHHJKLMLMLLLLLLKLMLLLMMNPQQRQQPPOONLLJIFEEFGHJKKJIIIKMOPSSSRRPPPPPPOOONNMMMLLLLLLLMLMLMOOPPRQRSTUVUUTSTSSSRRRRQPNNNNOPOOMLKJIIHIIJKLMNNNNMMLLLLLLLLLLMNPQRSTSSQONLJIGFDCBBBDFGIJLLLLNOQSTTSSQPOONNMKLKKLLKLLLLLKLLMLLMNOQRSTTTUVVVVUSRRRSTTSSSRQQQPQQQPPNMLKKJKLMMMNNOPOOMMLLLLLLLLMLMOPRTUUVUROLIGFDCB@??>@BEGJLMNOPQSUUUTSQOONLKJIHHIJJKLLLLLLLLLLLNOQSUVVVVVVWWVUSRRRSSTUTTSSSRRSSSQPNMLLMMNNOOPPQQQPNNMLLMLLLLLLLNOQSUVWXWSOKGDBA@@?>>=>@BFHLNPPRSSUTTSQPNNMLJHGFFGIJKKKLLLLLLLLMMOQTWXYXWWWXXWUTQQQRTUUUUTSSSSSSSQPOMMMLMNOPPQRRSRRPOMMLKLLLLLLMMOQSUWXXWTOJFBA@?@@?>=>>@DGLNQQSTTTUUSQPNMLKJHFFEFHIKLLLLLLLLLLLNORUYZZYXXWXXWUTRQQRSTUVVUTSRRRRQQPNLLLMMNNOPQRTUTSQONMLLLLLLLMLNORSVWXWWTOIEB?@@AAA??>>?BFKNQRSTTUTTSQPNMLKJIGFFFHIJLKLLLLLLLLLNPRVYZ[ZYXXYYXWUSRQQRSTUUUTRQPQPPOOMLKLLLMMNOQRUVVTRPNLLLLLLLLMLMOQSUVWWVSMIDAAABCBBA@??@BFJNPRRSSSTSSRONMLKKJIFFGHIKLLKLLLLLLLLNPSVZ[[[ZYYYYYXVUSRQPQRSTTRQPOPOONNMLLKLLLLMNORTUVUROMMLLLLLMLLMMNPRSTUTTQMIEDBCDFEDCCBABCFJMOQQQRRSTTSQPNMMLJIGFGHIJKLLLLLLLLMMNPTWZ[[ZZYYZZZYXVTRQPPPQRQQPNMNMMMMLKKKLLLLLLMOQSSRPOMMLLLKLLKLLMMOPPQRRQPLIGFFGGHGGFFEFFGILNPPOOOPRRTSRPPNMMLIHGGHIKKLLLLLLLLLMNPTWZ[[ZZZZZ[[[[YWTQPONOOOONMMLKLKLKKKKLLMKKKKLNOOONNMLLLLL