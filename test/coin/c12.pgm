P5
128 64
255
LKLLMMLLLMMNNNNLKJIJKLJJJJHKKLMNOPPONLMNQSTTSRPONMKIHGGHJKKLLLLLLLLMMNQTX[[[ZYYY[\\]\[XURONNMMMLLKKJJJJKJJKLNNMMJIHIIJKKKLLLLLLLLLLKLLKJIIIJJKJKKKLMNNNNMMMOPQQQRPONLJKMPRTTSSQOMLJIGGGHJJKKLLLLLKLLMNQTX[\[ZYYYZ[]]]\YVSPNLLKKJJJJJIIIJJJKMNNNLJGFEEEFGIKKLLLLLLLLLKKJIGFEFGGIJKMNNOOONOPQRTUVTRQOMKIIKOQSTSRPNMKIGGFGHIKKLLLLLLLLLMNQTXZ[[ZYXXY[[]]\ZWTPNLJIIIIIIJIIIHIJKLNONMJGECBBCDGIJKLLLLLLLLKJIGDCBCDEGIKLNNNNNOPQSTVVWUSPNKIHHJNQRRRQOMJIGFFGGHIKLLLLLLLLLLMOQTXZ\ZZYXXYY[\]\ZWTPNKJHHHIIJJIIIHHIJLOOOMJGECABBDGIJKLLLMLLLKKJHFCA@@ACDGJLMMMLMNPRTUVWWTQOMJHGGILOQQPOMKHGFEEFGGIJKKLLLLLLLMNNPSWZZZZYXWXXYZ[[YWRPLJHGGGIJKLJJIHHIKMNNNLJHFDBABEGIJKLLLLLKLLLJHEC@??@BDGIKLLKKLNORTUWWVTPMKHFEEHKNPPOMLIGEDDEEGHIJLLKLLLKLLMMNPSUXXYXXXWWWWYYYWTQOLJHFFGHKLMLKJIIJKMMNNLKIFECDDFHIKLLLLLLLLLKJHEC@??@CEGIKKKJJKMORSTUVTROLIFEDEGJLMOMLJHFCDCDEGHIKKLLLLLLKLMMNORTVWWWVVUTUUUVUSROLJHGEEFIKMNNMLKIJKKMNNNLJHGFGGHJKLLLLLLLLLLKKHGCAA@BDFHIKKKJJJLOQRSSTRPLIFDCBCEHKMMLLJHDCBCCEFHIKKKLLLLLLLMMMOPRSTUUUTSRQRQQQOLKIGFDCCDGILNOOMLKJJKMMONMLKJJKKLLLKLKMLLLLLKKKJGEDCCDFGIJJJIIIJLNPQRRQPMJGDBA@ACGIKLLLJGDBABBDFGHJKKLLLLLLLLLMNOPQRRRQPONNMMLLJHGFDCAAABEJMOPQONKJJKLMNNNNNNOOPOOMLLLLLLLLLLLLJIGEEEEGHIIIIIHHIKMNOPPOMKGEBA?@@CFHKLLKJHDAA@ACDFHILKLLLLLLLLLLMNNOOONMMKJIIIHFECBBB@??@AEIMOQRPOLJIJLLNOPPQRSTTRPNMMLLLLLLLLLLKJIHGFFHGHHHHHFFHIKLMNLLJHFDA@@??AEHKLLLJHDB@@ABCEFHKLLLLLLLLLLLMMLMLLLKIHGFEEDCBA@@A????BFJMPRRROMJIJJLNPRSTUVWVTROMLLLLLLLLLKKLKKJIHGGGHHHGGFFFGIJKKJIHFEDCA@@ABEHJLLLJHECA@@ABCFHJLLKLLLLLLLLLLKKKJIHGEDDBCBBAAABA@@@BDGLPRTTSPMJIJLMORSVVWXXWTROMLMLKLLLLLLKLKKKJIIGGGHHHGFFEFGIIHGFFEEEDCCBCDFIKLLLJHFDB@@@@BEHJKLLLLLLLMLKKKJIIIHGECBBBAAAABBBBBBBDGJNQSUTSPMJIILMORTWXYYYWTROMMLLLKLLLLLLLLLLKKJIGHHIIHHFFFGGEEDCCDDEEEDDEFHIKKKKJHFEBAA?@BEHJKLLLLLLLMLKKJJIIHGFEDBA@AABBCDDDDDEGILORSUUSPMJIKKNPSVYYZYXVSQOMLLLLLLLMLLMLLMLMLKJIIJJJJIHGFFDDBBABCDEFFEFFHHJJJJJIHGFDB@@ACEHJKLLMLLLLLLKLKJIIIHGFDBBAABBDDEEEFFHHJLNORSRQNKIIJKNPSUYZZYWUSPOMLLLLLLLLLLMLMMNMNMLKKKLKLLJIGEBA?@?@BDEFFFGHIIIIIIHHGGFEDCBBDFHKLLLLLLLLLLKLLKLLKKJHFDBABCDEEEFGGHIIIKKLNOONLJIIIKNPSVYYZXVUSQNMLLMLLLLLLLLLMNNOOONNMNMNNMKKFC@>==>?BDFFGFHIIIIIHGGFGGFFFDDDFHIKKLLLMLLLLLLLMMNOONMKHFDBCDEFGFGHHIJIHHGGIIJIHHHHJKMORUXXXWUTQONMLLLMKLLLMLMMNOOPQPPPOOOOOOMJFB?<;<=?BDFGGGHJJIIHGFEEFGGGGEFFGIJKLLLLLLLMLLLNNOQQQQPNKIFDDEFGGGHHIJJIGEDCDEEFFFGHIKLNQTVXWVTRQPNMMLLLMLLLLLMMOPQRRRQPPOPPQPOKGB><;;<?AEGHIIJKKJJHGFFFFGHHHGGGHIJKLLLLLLLLLLMNOQSSSSQPMJGFFGGGHGHIIJJHFCA@@BBCDFGHIJLNPSUVVTSRPOMMMLLMLLKKLMMNPQSSTRQPOOPPQPNKHC><;;<?BEHJKLKLLKJJHFFFGHHIHHHHHIKLKKMLMLLLMLMNPRTUUTQPMKHHGHHHHHHIJJKGEB@>??ACEFGHIJKMOQTTTSRQPNMLLLLLLLLLLMMOPSUUTRQONNMOOPNLHEA?===@CGJKLMMMMLKJIHGGGGHIGGGHHIJKKKLLMLLLLMMNPSSTTSQPMKJHIIIIHHGHJJKHEB?>>?ACEGHIIJJLNPRTSRQPONNLLLLLLLLLLLNPQTUUTRPNLMMMNNNLIFCA@?@BEHKMNONNMLLKJHHHHHHHGFGGHIJKLLLLLLLLMMMNPQSSRQPNMKJJIJIIHHGGIJJHEA?>>@BEGIJJJJJLMOQSRRRPONMMLLLLLLKLLLNOQSTUSQOMJJKKLMMMKIFEDCCDGJMNOOOONMLKJIHHHHGGFEEEGHJKKLLLLLLLLLMNNPPPOONMMKKKJKJIHFFFGIIHDB@??ACFHIJKKKKLNPSSTSRQPNNMLLLLLMLLMMMOPQSRPPMLIIHIJKLLLJJHGGGHJLOPPPPPOMLKJIHHGGGFEDDDEGIKKLLLLLLLMLLLMMLLKKJLLKKJKKJIGFEEFGGFEBA@BDFGJKLLLLLNPRTVUUTSQOMLLLLLLLKLLLMMOPPPOMLIHGGGHIJKKKKKKJKLMOPQRRRQPOLLJIHGHHGEDCBCDGIJLLLLLLLLLLLLKJIHHHIJKKKKKJIHFEDDDFFGECCCDEHIKLMNMNNPRTWWXWVTRPNMLLMLLLLLMLLLMNNMMLJHGEEEFGHJKLLLLLMNOQSSTUTSQOMKIGGGGGFFCBAACFIJKLKLLLLMLLLJIHGEEFHIJLLKLJIHFEDDEEFEEEEEFGHJLMOOOOOQSUXYYYXVTQOMLLLMLLLLLLLLMMLLKJIHFEDDDFFGIKLLLLMOPSTUVWVUSPMKHGGFFGGFDCABDFHJLLLLLLLLLLLKIGEEDEHIKLLLLKIHGFEEDEEEFFFGGHIJLOOPOPPQSVXZZZZXURONMLLLLLLLLLLLLKKKJJIGFDCCBDDFGHJJJKLNPSUWXYXWSQMJHGFFGGGFECCCEGIJKLLLLLLLLLKJIFDDEFHJKMNNMLKJIHHGFFEFGGGGGGGJKNOPPPPQRUXZZZ[XVRPNLLLLLLKLLLLKKKJIIIHHFDCABACDEFHHGHILORUXYZYWTPLIGFEEFGGGGEDEFHJKLLLLMLLLLKKKHGEEEGIKMNOOOOMLKKIIHGFGGGGGFEFGJLNOOOOPRTWY[[[YVSPNMLLLLLLLMLKLKJIIHIHHFDAA@@ABCDEEEEGIMQUWYZYWTPLIFEEFFGHHHGGFHIJLKLLLLLLLLLKJHHEEEGIJMNPPQPONNMLKJHGGGHGFEDDEHJMNNOOPRTVXZ[[YUSONMLLLLKMLMLLLKKIIIIJIGDB@??@ABCCCCCDGJOSVXXXVSOLIGEEDFGHHIHHHIJKLKLKLLLLLLLKJHGEEFFHJMOQRRRQPPNMLJHGGGGGFECCDFILLMNNPRTUXZ[ZXURPNMLLLLLLMLKLLKJJJJJJIGEB@>??@AABBBCCFIMQSUVUTQNKIFEEEFGHJIIIIJKKLLLLLLLLLLLKKIHFEEEGILORSTSSRPOMLJHGGGFGEDDCEFHJKLLNOQSVXYYXVSQNMMLLLLLLLLLLLLKKKKLKJHDB@??@@@ABBBACEGJOQRSRQONLIGFEEFGIIIIIJJKLKLLLLLLLLLLKKIHFFEDEHLORTUUTRQOMKIHGGGGFGEDEEGGIIIJLMQSUWXXWURPNMLLLLLLLKLLLKLLLLMMLKHEBA@A@AAAAAABBCFILNOOONMLKIGEEEFHHIIHIIIJKLLLLLLLLLLLKKIHFEDDDFJORUUUUSPNLJIHGGGGFGGFGGGGGGGIJMORTUVUURQONMMLLLLLLLLKLLLLLMMNMKIFDBBAABBBAAAABDFIKMMMMLKKJIGFDEFGHHIIHIJJKKLLLLLLLLLLKJIGFDCBCEINRUUVUSPNKIHHHGGHIHHIHIHGFEFGIKNPRTTSRQONMMLKLLLLKLLLMKKLLLMNMKJGDCCCCCBA@@ABBDFHJLLLLKJJIHGEDDFGHIIIIIIKKLLLLLLMLLLLKJIFEBAABDHMRTUUTRPMJIHHHHHIJJJJKJIGDDCEGJMOQRRQRPOMMMLLLLLLLLLKLLLKKLMMMMJIEDEDDCBA@@ABBEFGJKLLLKIHGFFEDEFGHIIIIJJJKKLLLLKLLLLLKJHEDB@@@DGLPRSTSQPMJIHHHHIJJKLLLKIECBBCEHJMOPPPONNMLLLLMLLLLLLKLLKKJKKLMLKIGFFEECBA@@ABCDEGIJKMMKJHFFEDDEFGHIJJJKKKKLLLLLLLLLLLKJHFCA??@CFKNQRRRQOLJJHHIIIJKLMMMKIECBABDEHKNNONMNMLLLKLLLLLKLKLLKKJJJJJLLKJIHGGECBA@@AABCEFIJLMMLIGEDDDDEFHJKLLMMLLLLLLLLLLLKLKJIHECA?@ACEILNOQPPNMIHHHHHIJJKLLKIGDBAAABEFIKMMMLLMLLLLLLKLLKLLLKKKIIHHHJKLKKJIHEDBA@@AABCDFGJLLMKIEDCBBBDFHJMNOPPOOMMLLLLLLLKLLKJHGECBABDFHJLMNNNMKJHHGHHHHIIIIIGECBAA@ABEGIKLLLKLKLLLLLMLLLMLLLKJJHGHHIJLLKLKIGECBAABBBCDFHJKLLKHECBAABCEHLNPRSSQPNNLLLLLLLLLLKKJHFDDCDDFGIIKKLLKJIHHGGGGGGGGFEDCBBA@@@ABEHJJJKKKKLLLLLLLLLLLLKJJIHGFHHJKLMMLJHGDCCCBBBCDFHIJLKJHEBBAAACEIMORTUUSQONMKLMLLLLLLLKKIHGFEEEFGHIIIJJJIHHGGFGFEFEDCBA@AA@@???BDFHJJJKJKKLLLLLKLLLLLKKIIHHGGHJLMNMLKJHFEDCCCBCDFHIKKJIFDCBAAACFIMPRTUUTRONLLLLLLLLMLKLKJIHGFGFGGHHHHHIHHHGGFEGFFEECCA@?@@??>>?ACEGIIJJKKKKLLLLLLLLLLKJJJHHGHHJKLMMLLKJIGEDCBBCEGIJKJIHFECAAACDGKNQSTUUTQOMMLLMLLLLLLLLKKJIHHGHGHHHHGGHHGGGFEEFFGFEDB@?>??>>>=??BEGHIJJKKKKLLLLLKLLLLLKJJIJIIJKKLLLLMMKJHFEDCBCEGJKJJIGEDBBBBDFILORSTUTTQOMMKLLLLLLLLLLLLKJIHHHHHHHHHHHGGGGFFEFFFGGECA?????>=>>?ADFHIJJKKLLLLLLLLLLLLLKKLKJKKLKLLMLNMMMKIGEDCCCFHKLKIHFECCCBCEGJMPRSTUTSQONMLMLLLLLLLLLLKKJJIJIIIIJJIIHHHHHGGEFGGGGFDAA@@????>>?@CEGJJKKLLKLLLLLLLLMLLLMMLMMNNNNNNNNPPOMJHEEDDEGIKKKIHGEDDCCDFILOQRSTTTRQOMLLLLLLLLLLLLLKJKJJJJKKKKKKJIIJJJJIIHHGHGFECBCBAA@@@??ABDGHIJKKKLLLKLLLLLLLLMNOPPPPPQPPQQRRRQOLJGFFFGIJKKKIHGFFFEFFHJLNPQSSTTRPNMLLLLLLLLLLLLKJJJJJKKMMNMMMKKLLMMMMMLJIHFFEEEEEEEDDBBABCDFGHIIJKKLLLMLLLLLLMMOQRRSTTTTTTTTTUSPMKIHIIJJKKKKIIIIHHHHHJKLNOPRSTSRPOMMLLLLLLLLLLKKJJIIJKMOPPPPONNMOPQQQPPMJGFFFGHHIIHHFECBCCDEFHGHIKKLLLLKLLLLLMNPRTTUVWVVWVVWWVURNLKJKLLKKJJJJJJKKJJJJKLLMNORSTSRPOMLLLLLMLLLLLKKJJIIJKNPRTSRQPOOPQSUUTROKGEEGIJKLKKJIGEDCCCEEFFHIIKLLLLLLLLMMMOPRTUUVWWXXXXXWVURPNLMMNMLJIIHIIKLMMMMLLMMNNPQSTTRONMLLLLLLKLKLLKKJJIIJLORTUUTSRQQRSTUVUSOLGFFHIKLMMLLJHFEDDDEEFGHIJJLLLLLLLLLLMNPQSTUUUVWWXWWVUTRONMNNONLIHGHHKKMNNONMMMNNORSTUTROOMMLMLLLLLLKKLKJJJJKNORUVVUTTSSSSTUVUSOKHFFHJLMMLLKIHGEDDDEFGHIIJKLLLLLLLMLLLNOPPQRSSTUUVVUTSRPNMNNNNNKHFEFHIKMOOPOONNNPQRSUTSRONMLLKLLMLLLLLLLJJJJLNPSUVVVUUTTSSSSTSQOKHGGHKLMMLLJHGFDDDFFGIIJJKLLLLMLLLLKLMLMOOPQQQRSSTTSRQPMLKLMMNMKIFFFHJLMPQQQPOOOQQSTTTSQONMLLLLLLLLKLLLLKKKLNORSUVVVUUUTSRRSSRQNKIHIJLMNLLKIGGEEEEFHIJKLKLKLLLLLLLLLLLMMNOOPPPQQQQQPOMLJIIIKLMLKHGGGIJNOPRRSQPPPQRRSSRQPNNMLLLLLLLLLLLMMMMMNOQRSTUVVUUUTSRRRSRQOMKKKLNNMMLKJHGGGFHIIKLLMMMLLLLLMLLLMMMNNOPQQQQPPOONMKIHFEEFFIJJJJIIIKMOPRTSRQPPOPPPPOOONNMLMLMLLLLLLMMMNOPPQQRSTUVUUTTSSSSSSSQPPNNNOOPONMMKJIIIIJJKLMMNNNMMLLLLLLLLLMMNPQRRTTSQONLJIHEECABBCEGIJKKLLMOQSTTTSQOPONMMLLLKKLLLLLMLLLLLLLMNPQSTTTTUVVVUUTSRRSSSTTRRQPQPQRQQONMLKKKKKMMMNOOPONMMMLLLLLLLLMMOPRSUVUURPLIGEDCB@?>?ABEGILMNNPQSTTUTRQONMMKJIHHIJILLLLLLLLLLLMMOQTUVVWVVVWWUTSQQRSTUUUTSRRRRSSRQPNMLLLLMNOPOPQQQPONMLLLLLLLLLMMOQSUVWXVSPKGDBAA@??=>>@BEILNOQRSTUUUSRPNMLLJHGFFFHJKKLKLLLLLLMLNOQUWXXXWWWWWWUSQQRRSUUVVUTSSSSSSQPOMMLMMNOOPQRSSRRQNNLLLLLLKLLMMOQTUWXXVTOJECA@@@??>>>?@CHKNPRRTTUTTSQONMLKJHGEEFHJKKLLLLLLLLLMNPRUXYZYXXXXWWUSRQQQSTUVVUTSRRRRQPPNMMLLNMNOPQRTUTSQONLLLLLLLLLMMORTVVXXVSNIEA@@@@@@??>>?BFJNPRSTSTTTSQPMMLKJIGGFGGIJLLLLLLLLLLLNPRWYZZYYXXXXXWTSRQQRSTUUUTSQQPPQPOMLKKLLMMNOQSTVVTRPNMMLLLLLLLMMOQSUVVWVRNHDB@BBBBBA@??@BEIMPRRSTSTTSRONMMLKIHFFFHIKLLLLLLLMLLLNPSVY[[ZYXYYYYXWUSRQQQRSSSSQPOOOOOMLLKKLLLLLNORTUVTRPNMLLLLLLLLMNOPRSTUUTQMIECBCDEDDDBBABDGJNPQRQQRSSSRQONNMLKIGGGHJKLKLLLLLLLLMNPTVZ[[[ZYZYZZYXWTSPOPQRQRQPNNNMMMMLKKKLLLLKKMOQSTRQOMMLLLMLLLLLMNOOPRRRQOMIGFEGHHGGFFFFFHJLOOPPOOPRSTTRQPNMLKIHGGHJKKLKLLLLLLLMNQTWZ[[ZYYYZ[[[ZZWTRPOOOPOONMLLLKKKKJKKLMMLKKJLMOOPOMLMMMLL