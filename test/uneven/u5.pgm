P5
256 64
255
FEFFEGFFEFEGFFFFFFDDEEDEDEDEEEEEEDDEEEEEEEDEEFDEEEEFEFEEFEDFFFFEEFFGIJKLNOPRRSRRRQQQROONNKJIHHHFFFFFFFEEDFEFFFGFEEDDEEEEEFFEFEEFFFFFFEGFFFFFFDDCAABBCDEGIJLMPPQQRRQQPONKJIGHHIIKMNOOPOONKKIHGFGFFFFGGGGHIHIIIJHIHHHHHHHIIJJKKLMNLNMMMLKJIGDCCBBBABBBBCDCDDFEGGGFEGEFFFEEEFFEEEEEEEEFEEEDEEEEDEDDFEFDFDFEEDFEEEDFEEFEEEDEEFEEFEEFFHFHIIJNLOQQQQRQRRRQPONLKKHIHGFGFFFEFEFEEFEEFEFFEDEDCEDDEDFFFEFFFFEFFGFFFFGFFEEDCB@BBDEHJJMNOOPQRQRQQNMKJHGGGIHJJLMONMMMJJHGFGGFFFFGGGHHHIIIIIIIJHIHIHHHIJJLLLMNNNMMMLJJHGEDCCAABBCCDDEDEEEFFEFFFFGFEFEFEEEEFDEEEEDEEEDEEDDEDEDEEEDEEEEEEEEEEEEEEEDEEEEDFEDEFEEFEGGGIIKMNOPPQQQQRRPPQOMMLJHFGFEDFDEFEEEEDFEFFFEEDDDCCCDDEDEEFEFFFFGEFFGGFGGGFEECBCAACDFGILMNOPQQRQRPPNMJIGFFGFGIKLLNMMLLKIHGGGEFEFFFFFHGHHIJIJIIIIHIHHHIHIJJLLLNNNMMMKJIHGEEDCBCCDDDDEFGFGGGFFFFFEFGFFEFFEEFEEEEEEEEEEDDEDDDDDEDEEFFEDDEEEFDEEEECEDDFEEDDEEEEFEEEFFGHJJLNNOOQQQQPPOPONMLKIGGFEDDDEDDDEEEEDEFEGEEEDCCCCCDCDDEEFFFEFFFFFFFGFFFFEECBBAACCFGIKLMOOQQQPQQOMLJHGEFFGGIJLMLMLLJJIGGFGFFFFFFFFHGHHHIIIIIIHHHIGIHIIKJJLLMMNMNMMJJIGFECDDDDDDEFFFGFGGFFFFEFEDFEFFFFFFDEEFFEEEDEDEDEDEDDDDDFDDDDEDDDEEEDEEDDEDDEEEDEDDEEEEFFFFGHIJLLNOOOQOPPOOONMMKHGFFDDCCCCDDEDEEEEFFEEEEEEDECCCDCEEFEFFEFEFFEFFFFGFGFEDCBB@ABDDFHJKMMOOPPQPONLKJHGFFFGGHIKKLLKJJIHHGFFFGGFFEFGGGGIHIIIIIIHIHHGHHIHIJKJKLLMMMMKJIHFFEDCCDGEEGGGGHHGFFFFEGGFFFFEEEEEFFEDEEEDDDDEDEDEDDEDDDEDCEDDDDDEEDECDDDDDEEDEEFEDEEDEEEFFGHIJJLMMNNNONNNNLMLKHIFDEDBBCCCDEEEFEFFGEFEFEEEEEDCDDDFEEEFFFEFFFFGGFFFGFEEDCBAAAABDEGIJKMMNNNOPONMKJIHGFGGGIHJJKJJJIHFGGFFFEFFGFGFGGFHGHHIIIHHHHHHHHGHHHKIKLMKLLLJKIHGFFEDEFFFGGGHHGHGGGGGGFFFFEEEFEEEEFEEEFEDDEDDDDDEDDEDEDDEDDCDDDEDDDDDEEDEDDDEDEEEDDEEEEFGFFGHJJJLLLMMLLKLLLKJHGGEECCABCCDDEEEEEFEEFGFGFFEEEEEEDFEEFFFFFFGFEGFFFFFFFEECCB@AAABCDFGHIKKLMNNNNMMLLJIHHHHHHHIJIJIHHGGGFEFFGFGFFFEFFGGHIHHIIIHHGHGGGFGGHHIJJKLMKKJJHHFFEFFEFEFGHHHHHIHGGFFFFEGEFFEEFFFEEEEEEEFDEDDEDDDCCDDECDDEDDDDEDCEDECDDEEDDCDEDDDDDEDEEEEFFGHHHJJKKLJKJJJIIIHGFEDBBABABCCCFFFFGFFFGGGGGFFGEGGEFEFGFEGFFFFFFFGFGFFEFEDDCBBA?@BCCEFFHIIKKKMMMLMMKKJIIIHJIIJIIIGGFGFGEFEFEFEFFFFGGGGHHGIIIIHGGGFGGEFGGGGIJIJJJJJJHHFGFFEGGFGHHHIHIIIIHFGFFEEEEEFFEFEEEFEDEDDEDEEEEDDDDECDDDDDDEDDDDDCDDCDDDDDDDDEEEDEDEEEDEFFFGGHHIIIIJJHIGGGGFEDDDCA@A@BACDEFGFGFGGFFGGGHHIHIHGHGGGFFFFEFGFGFFFEFFFFEEDDCBAB@AABCDDEGGGHHJLLLMMLLLKKLKJIJIIIIGFGFGFFFFFFFFFEFEFFFFGGHHHIHHIGFFFEDEEEFHFFHIIIJHIIHGGFFFEFGGHGIHIIIHHIGGGFGEFGEEEEEEDFEEEDEEEDDECDDCDDCDDECDDCDDEDDDDDDDDDDDCDECDEDEEEDDEEEEEFFEGGGHIHHGFGFFEFECCBBAA@??AABCDFFFGHHGFFFGGGHHIIJJJHHHHGGGGFGFFGEGFGFFEGECDCBBBBAABBCCDCDDFGGIKKKMMNMMLMMLLJJJIIHGFFDFDEFEEFFGFGGFFGGFFGIGHGGHGFGFEEEDDDDEFGGGHIGIGHHGFEFFFGFFGHHIIHHHGHFGHFGFFEEFEDEEEFEEEECEDEEDDDDDCDDECCDDDDECDDCDDCDDDDCCDDDDDDDDDDDEDDEFEFEEGFFHFGGFFDEDCCCBBA@@@??@@?ACEFEHGHHGFGGFGHJIKLKKJIIIHGGGFGFFFGGGGFFGEEFDCCCBBAAABBBCCCDCDEFGHJKLMNNMNNNLLKJJIIHFEFFFEEEEFEFGEFGFFFFFGGGHIGGGHFEEEDDDCCCDEEFGFFGHGGFGGEFEEFFGGHHIIHJIHHGHGGGEEEFEEEEEFDEEDEEDDEDDEDDDDCCDDDCDDDDDDCEDDDDDDDDCDDDDDDCDDDEDEEDEEDEFFFFFFEEFEDDBBABA@@????@@@ABDDFFGHHGGGFFFHIIKKLLLKJKJIHGGGFFEFGFFFFFEEEEDCCCBBACCBBBCCCBCCDFFGHLLMNNNNONMLKKJIHFEFEDEEEEFFFFFFFEFFFGFFGHHHGGGFEEEDCDCCBCDDDEEGEFGGFGEFEFEEFGGGHIIHIIIHGGGGGFEEFEFFEEFDEEEEDEDEDEDDDCEDDCDDCCCCDCDDCDDDCCCDCCDCDDDDCCDDEEDDEEFEEEFEFEEGFEDDBCBA@@@??????@?@ACCDEGGGGGFFFGGHIJJLMMLLLKJIIGFFGFFEFEFFEGEDDDDDBBBCCDEDCCDCCBBBDDFGIJKKMMNNNNNMLJJIFGGFDDDEEFFGGFFFFFFGGGGGGGHGHFFFEDDDCCCBBBBCDDEEEGFFFDFEDDEDEEFGHHHIIHIHGGGFFGFEEEEFEEEDEEDEEDEDEECCDDEDCDDDCDDCCCDDDCDDBDDDDBDDDDCBDDDEECDDDEDEFDEEEEFEEDCCCBB@@@?>???@?@@AABDDEFFGGFFEFGGGIKKLNMMMLLKIIHFFGFFEEFFFEFEDDDCDDDDEEEEEFEDEDCCDDEFGHIJKLLLMNNMLJKIGHGGFFFFEFFEFEFFFFGFFGFGGGGHGHGFEEEDDBBAAABBCCCDEEFDEEEDDDCCDDEFFFGHHHGHHHGGFEFEEFEFEEFEEEEDFEDDDDDCDECDCDDCCDDDCCDCDDCCDDECDBDDDDCDDDDCCCDDDDEFDEEEEEEFFEECCBBA@?@?@>@@A@@A@BCCDFEFFGFGEFFGIJJLLNOMMLLJIHGGFFFEEFEFFFEDDCDEDDDFFGFGHHFEEDDEEDFFFHIIIKJLMLLKKKJHHHGHGGGFFEGFEEGFGEFGFGGGGGGHHGFEEDDCCBCBBBAAACCDDDEDEDCCDBCCCCDDFEFGGGHGGGFFFFFFEEFEEDEFEFEEEEDDECDDDDCCDECDDCCCCCCCDCCCDDCDCCDDDCECDDCEDDDEDEEFDEFFFFFFEFFEDDBBA@@??@@@?@AAACBBDCEDEEDDEFFGHIJKMNMMMMKKIHGFHGEFFFFFEDEDEDDEDFFFGHHIHHHGFFEEFFFFHHHHIIJKJKKJJJIIHGIHHGHGGGFFEFEFGFGGGHHHHHHHGFGFDEDBCBBBBAABBBCDBDDEDDECCBBBBCCDEFGFFGGGGGGFGFFFEFEEFEEEEFDEDEEDECDDDDCCCCCCCCCCCBCCDCDDCCDCCDCCCCCDDDCDEDDEEDEEDEEEFFGGFFFFECCAAA@@@@A@AAABABBBBBCCCDDCCDEFIIKKLNNMMLKJIIHGFFFFFFEFEFEFDDDEEGGGIJKJKJIIHGHFFEFFFFHGHHIIIIKJIHIHIIIIIIIHHGFGGEFFGFGGGHHHHHHGFGFEECCBBCAAABBABCDCCDDDCDBBB@AABACCDDFEFGFFFFFFGFFEEFEDEFEEDEEDDDEDCDDDDECDDCDCCCDCDCCCDCDCDDCDBCCCDDDDDCDDCCDDDECEEEFFGFHGGGGEEDCBAAAA@A@AABAAAABBABABBBBDCEFFGIJKLNNMLJKJIHHGGFEEFDEFEEDEDEFFGHIJJKKKLLKIJHHGFFEFFFFFGHGIHHIIGIHHIIJJJJIHHHGFGFFFFFGGGHHHHIGGFFFFDDBBCAABCBBCBBBCCCDCCCAAA@AAAABBCDEEEEFGGFFFGFEFDEFFEDFEEEEDDDDCDDDDCDDCCCCECDDCDCCCCDCCDCDDDDCDCCDDCDDDCDEDDDEEEEFGEGGHGHGGGEDDBBAB@ABABBAABA@A@A@AAABCCDEEGHKKKMLLMKJIIHGGFGGFFFFEEEEDEFFGGIJKKLMLMLJKJIJGGGFFFEFFFFFFGFGHHHGIIJKJJJIIIHGFGFGFFGGHGHHGIHHGGFEDBBBCCCBBBCBCCCCCDCCCBBCA@@@@@AABBCDDEEFEFFFGGFFEFFEFFEFDEEEECCCDECDDDDDCBCCCCCDCCCCDCCBCDDCCCDCCDDCCEDCDDCEDEEEEEEEEFFGGHGGHGEEDDBAAAAABBBAAAA@@@@?@@@BBCDEEGHJKLLMMKKJIIHGGFFEGEFFEEDEDEEEGHJKKLMMMMMLLKJIHGGFEEFEEFFGFGGFGGGHIJKKLLJIIHGGGEFGGGGGGHHIHHHHHFFEDDCBBBBCCCBBCDDDCCDDCCBBA@AA@@@AACCDDDDFFFFFFFFFFFFEEEEEDEDEEDDDDCDCCCCCCBDDDCCBCDCBCDCDCCDDCCEDCCDECCDCDDDDDDEEEEEFFFGGGHHGGGFFECCCBBBBBBBBAA@@?@?>?@@ACCDDFFHIKLLLLLKJJIHGGGFFFEFFDEEDDDDEFHIIKLLMMMMMLLKIIGFFEDEDEEDEFFEFFFGGHIKLKKKJJHGGGGEGFFGGHHHGIHGGGGFDDCCDBBCBBCDDDEEDDDECDCCCAB@@@@@AAACCEEEEEFFFFFFFFEEEEFEEEEEDDEDEDCCDDCDCCCDCDDCDCDCDCCDCCCCDCBBCDDBCCCDCDCCDDDDEEEFGGFFGFGGHGFFEEDECCBCBBABAAA@@????>@ABCCDEFGIJJLLMMKJKIHHHGFFFFFFGDEDCEEDFFGHJKJKLLMLLMLLIIHFFEEDEFEEDEEDCEFFGHJJKKLJJIHHHGGGFFGGGHGGHGHHHFFEDDCDCCDDCEDEDFEFEEEEEEDCCBABAABABBCDCDEFEFFFFFEFFFEFFFFEEEEEEEDDECDDDCDCDCDCBBCCCCDCDCCCCCCDDCDCCCCCCDDCDDEEDEECEEEEEGFFFFFFGFFFFEEDDCCBBBAAAA@A???>??@BACDEEFHIIJLMLLLLKHIHHGGEFFEEFFDDDDCEEFFFHIIJKLKMMNKLKIHFFEEDDCDCDDDCECEFFHHHJJJJJJHHGFEFGFFGGGGHHHHGGFFEEDDCDCCCDEEEFFFFFFFEFEDEDECCBCBBCCCCDDDEEEFFFFEGFFFFEEFDEEEDEEDDDDDDCBCCCDDCCCCDCBCCCDCCDDCCCCCDBDBDDDCCDDDDDDDEEDEFFEFEFFFFGFFFEEDDDDDCBABBB@@@@A@?@@@ABDEEFHHIJLLMMMLLKKIGHHGFGEFFEEEEDCDDCDEFGGGHIIKKLLKKJHGFDEDDDDDDCDDDBCDEFGHIJJJIIHGGFFGFEFGGGGGHHHHGGGFFDDDCDCDEFEFFFGGFHGGGFFEFFEEEDBCDCCCDDDEDEEEFFFEFFEFFEFFEEEEFEEDDCDCCDCDCDCDBDDCCDDECDCDBDCCDDCDCCBCCDCCCDDDDEDEDEEEFEFDEEEEECDDCEEEDDCDCCCAAAB@A??@?A@BBCCDFGGIJKLLMMMMLKKIHGHGGFFFEEFDECCCCCCCDDEFGHIIJLKKKJKHFEDDCCCCCCCBBBCBDEFHHJIIIIGGGGFEGEFFFGFHHGHGFGFEFDEECDEEFFFGGGGHIIFIHGHGGGFFDFEDCDCDDEDEEEFFEFFFFFGFFDFFEEEEEDEDDDCDDCCCCCCDCBCCDCCDBCCCCCCDCDCDDCCDCCDEDDDDDEDEDDEEEEEEEDDDDDEDEEFFFFECDBDAAAA@@@@??AABBCDFEGIIKKMMNNMOKLKJIHGGFFGFEFEEDCDCBBBBBBCCEEGHIKJKKJIHGFEDDDCDCBCBAABADEEGHIHHGGGGFGFGFFFFGGFHHHGFGGFEFFDEDFEGFGGHIIIIIIIHHIHHHIGGFGFEEFEFEEDEDEEEEFFFEEEFEFFDEDFEEEEECDDCCDBCDCBDCDCCACCCBCDCDCDCCDCDDDDDCDDDCDCDDEDEEDEEEEDDDDDCCDCDDDEFEEEEEDDBCBAABA@@@@ABBDDEGGIIJKNNNMONMLKIIHGFGFGFFEDEDCBCAAA@AAABBEEGHIIKJJIIGFEDDDDCCBA@A@@ABCEFGGGHHGGFGFFFGFEEFFFGFGFGFGFDEEDDEFFFGGHHHIJJJIJIJIIJIIJJIIHHGGFFEEEDDEEEEFFEEFEFFEEDDEDDDECEDECDCCDCDDBCCCDCCCCCCCCCCCDDDDDCDDCDDCDDEDDEDDFDEFEEDEEDDCCCCBCDDEEGFFEEFFCCBBAAA@@@@ABCCDDFFGHJJLLNNOONMLKJIHGFFFGEFEEEDCCBAA@?@>AAACEFIIJKJJJHGFGECDCCBB@A@@@AABDEFGGGGFFFFFGFFFFGFFFFFGFEFGFFEEEFFFFGGHIIIIIJIJJKJKJKKKKKIJJHIHGFGGFFEEEDFFFFEFFEEEFFEEEDEEDDDDDCDCCDCCCBDBCCCCCCCDCDCCDDDECDCDDDDCEDDDEDDDEEDEEEDEDDCBBCBCCCEEFGGFGFEFECCCAAAAAAABBBDCCEFIHJJMMNOONNNMKJJHHGFGEFEEEEDBBB@???@??ACCDFGIJKKJJIGGFEDDCCCA@@??@@@BCCFEFEFFFFFEEFGFFFEFGHFFFFGEFEEEEEFFFHGIHIKHJKIKKKKLLLKLLLKKJKJIHGGFFFEEEFEGEEEFEEEFFEEDEDEEEDEDCDCDDDCCCCCDCCCCDBDCDCCDCDCCCDDCDCDDDDDEEEEEDEEEFFEEDDCCBCBCCCCEFHHGGHFFEFDCBBAAAAAAABCCEFFFGIIKLNNNNNMLKJIHGGFFFEFFEDDCBAAA@@??@ABEEGHIJKKKJJIHEFEDCBAA?@>>?AAACCCEFEEDEDEEGEFEFGFFFFFFEFFEFEEEFEFFFFGHHIIJIJJJKKLKMMMMNMMMLKKJIHGGGGEEEEEFEEEFEEEFFFEEEEDEDDDDCDCCCCCCCCCCCCCCDCDDDCDCDCDCCDDDDEDEDDDDDDDDEEEEEEEECDDCBBBACBDFGGHIIHHGGECDCBABBAABBBCBDDEFFHIJKNMONNLLJJIGGGFFFEGEEEEDBCB?@@?@BBCDGHIJJLMKKJHHGEDDCAA@??>>=??@BABCCBDCDDEDEEFFEEFEFGFEFFEDEFEEFFFFHGGIIIIIJJJKKLLMMMOOOOONMMMLJJIIHGGGGEFFEFFFEEEEDEEEFEEDEDEDDDCDCDDCCCCCCCCCCCCDDCCDDDCCDEDEDCDDDECEDDEDEDEEEDEDEECAA@ABBCEEGGHIHJHHFEDCCCBBBBABBABBBBDEFHIJLMMNNMMLKHIGHFFFEFFFFEECDCAAA@BBCCDFHIJKMLKKLKKIHEFDDBA@?=>==>>??@ABBABDCDEDDFFEEEFFFFDDDEEEDFEEFFFFFHFGHHIIHJIJLLMMONOPOPOOOMMLLKJIIHHFHGFFFFGFFFEFEEFEEDEEDDDDCDDCCDCBCCCCCDCCCCDCCDDCDDCECDCDCDDEDDDEEEDEFEFFFDEDCECCABAAACDEFHHIHIIHFFEDCBBCBBAABBBBCCCDEGHIJLMMLLKJIIIGGGGFFFEFFEEDDDCBCCBCEEGHIKLMMMMLLKJIHGFDCB@??=<<===>?=@?@@A@BDDEDDEFGEEFFEEEEDDFEEDDEFFFFHGGGHHGHJJKKLMNOOPPQPOPNOMNMJKJIHHGGGFGFFFFEFDEEEDDEEEEDDECCCDDDCCDDCBCCCCDDDDDCCCCCDCCEDDDDDEEDEDEFDEDEEEFEEDEDDBCAAAAABBEEGIIIIIHFFEEDDBBCBBABBCABCDCEEGHJJKKKLJKJIHHGGGFFGFEEGEEECDCDDEDGGHJKMLNNNNMLKJJIGFDDCB??=><<<=<=>>>>@A@ABDEEDFFFFFFEEEEEEEEDEFFFFFGGGGFFGFGHIJJLKNOPOPPPQPPONONNMLKLJIHHGGFGGFEEFEEFFFEFEEEECDECDCCDCBDCCCCDCDCCDDBDCDDDECDDCDDEDDCEFEEEFFFEEEFEDEEDDCBB@@AABCDFGHIIIJHGFDDCCCCBCBBCBBBACACDDEFGHJJKJIKIHGGFGFFGFFEGFFEFFEEFFGFHIJLLMNOOONNLLKIIGFECCC@?===<<<>====>>?@ABDEFFEEEFFEEFEEDFEEFEEFFFGGFGFGFFFHGHIJJLNNOQQQQPPPPNPOMNLMKLJIHGGGFFEFGFEFFEEFDFDEDDDCDDEDDCCDCCCDCCCCCDCDCDEDDDCCCDCCDDDDDDEEEEEEFEDFFEEEDCBBAA@@@BBDEFHHIHIGGEEDCCCBBCCBAAAAAAAABCDEGHIIIJIHIHGFGFFFGFEGGGGGHGHGGHHIJKKLMNNOOONNMLKJHGEFDCBA?>>>==<=<<<<==>?ABDCEEEEEFFFFFEEEEEEDEFEFGFFGGFGFFGGHHHIJLLNOPPQRRQPOOPONMOLLLKJJIGGGGEGFFEFFFFEEEDEEDEDEDCCCCCDDDCCDCCCDCCDDDDCDDCCDDEEDEDDEEEEEEFEFFEEEEFEDDDBA@@@@ABBDFGIHHHHGFEDCCBBCBCBCAAA@@@ACBCCEFHHHIHHGGGGFFFFFGFFFGFGHGIIIIIKJKLLMNNOONNNMKKJHIHFEDCAA@??>>===;;<<<>?@ABDDEFFFFEFFEEEEFEEFFFFGFFGFGGFEFFGGHHIJKLMOPPQQRQQQPPNONNMLLKJIIHHGGFGFFFEFFEFEFEEEDEDDDCDECCCCDCCDCDDCCEDDCDCDEDDDECCEEEEEEEEFEEEEFFFFEEDECBBAAA@@@BCDEFGHGGGFEDDCDCCBBCBAB@@@???@ABCDFFFGHHGGFGGGEFFFFFFGGHHHIKJJJKJLKLLMMNNNNLMKKIIHHGFEECBBBB@@??>><;<<>=>@ACDDFFEFEEEFFEFFDEFFFFFFFGGGGFEFFFFFGGIJKMMOPPPPPOPOOOONNMNMKKKJJIHGHGGGFFFFEFFDEEEEDEEDECDCDDCCCCCCDDCCDDDDEECEDDDDDDEDDEEEEEFEFFFFFFFFDEEFDCBBA@?@A@BDDFGFFFFEDCDCBBBBBBBAAA?>>????@BDDEFFGGFFGFFFGFGGFGFGGHIIHJJJLKMKKLLLLMLLMLMKJIIHGGFEDEDCCBCBBA??>==<>??ABDCFEEFFFGEEFFEEEFFFFGHGGGGGFGGGEFEFFHIIKLNOOOOPQOOPOONNNNMMLLKJIIGHGGFFEGGEFEFEEDFFEDEEDDDCCCCCCCCCCDBCCCCDDCDDDDDDDEDEEEEEEEEFFEEDFEGEFEEEDDBAAA@A@ABDEEFFGFEEDCCCCBCCBBA@@@?>>?>=?@ABBCFEEEFEFFFFFGFFGFGFGIHIJKKLKLLKLKJKLKLLKLJIHHHGGFEFEEFFEDEECCA@?==>=@?AACDEFEGFFFFFFGFGFFFFHGFGIHIHHGGGFEEEFGHJKLNNNOPOOONNNNNNNMMMLLKKJIHGHGGFFFFEEFFEFEEDEEDDDDDDCECCCCDDCDCDCCCCCDDDDDDDEDEEEEDEFFEDEEEEEGFFFEEEDCCBBAAAAABCCDDDEDDDDBCBBBAABAAA@@>><>===>?AABDDDEFFFEFFFEGFFFFFGHIIIKLKLLKKJKJJJJJJJIHHGFFEFEFEEEFFHGGFFECAA??>>>?@BBDEEEFFFFFEFGFFFFFGGIHHIIGIHGGGFDFFFFHJJKLMOOOONNNNMNMLMONLLLKKIIHGGFFGFFFEFFFFEEEEDEDEDEEDDDDCCCDCDDCDCCDDDDDDDEEEEDEDEEEEFEEFFEFGFFGFEFEEEDCCCAAAABBBDCEDDDDDCBBBBBAB@A@???=======??@ACCDDDDFFFEFFFEFFFFGIGIIJKKLLLKJJIIHIHIIHHHHGGFEFEEEFFGGJJJIIGEC@@??>??ABDEFEFGFEFFEGFFGGGHGGHIHJJIIIIGGFEFEEGHHJKKMNMNMNMMLLMMMLMMLLKLIIHHGGGFFFFFEEEEFFFFEEEDDDEEDDDDCDDCECCDCDDCDDDDDDEEDDEEFDEEEEEGFEFFEFEEFFEEEECDBCABBBCBCCCDDEDDDCCBCBC@A@A@?>=>=<<;<==>?AABCDDEDEFFEEFGFEFEGHHHHJKJKKKKJHHHHGGGGGHFFEFDDCDDFFGGJKKLKJHGECC@@?@@ACCDEFFFFFFFGGHGGHHGHIJIJJIJIIHGGFEEDEEGIKKLLNMMMLLLLKKMKLKLKLKKIIHHGGGFEEFGGFEEFEFFEEEDFEDDDDDDDDCEDDCDDCCDDDDDCEDEEEDEDEEFEFFFEFFFFFFEGFFEFEEDEDCCCCBCCCDDDDDCCCCCBCAA@AA??>>>><<<<<==>@AACCCDEEEFFEGFFFGFGGHIIJIIKKJIHHGGFFEFEFFFGEDCDCCCDEGIJLLNLLJHEDBA@??@ACCDEEFFFFFGGGGFGHGHIIIJJJJJKJHHGFFEEFGHHJJKLMLLMKKKJKJKKKLKLLKKJIIHGGFFGFFFGFFEEFEFEFEDEEDDDEEDCCDDDCDDDEEDDDDDDEEEDEEEFFEFEFFFFFFFFFFFFFFEEEEEDCDCBBCDCDEDDDDCEDCCCDCBA@A@?>>======<==>?@ABDDDDEEFFEEFFFFFGHGJIIJJJIIIHGFEDEEEEEEEFDEDDCCCCEGKJLNNONKIFECAA?@ABBDDEFEFEFFFFGGGHHHIIIJJJKJKKJIGFFFDDDFGHIJLLLLKMKJJJIJJJJKKKLJJIHIGHGGFEEFGFFFEFFFFEFEEDEDFEEEDCDDDDDEEDCEDEDDEDDEEDEEEDEEFEGFGEFEEEFFEFGFFEEEFECDCDDDEEDEEDEEDDEDDCCBBAA@?@@?>>==<<===>?@AABCDDEEFEEEGFGGHGGGIIIIIIIJHHGFFDEDEEEEEDDDDECBCDEFHJKMNNMKHHEBB@@@ABCDEEEEGGGGFGFGHHHHJJKKJKLJKKIIHGFEDCDFGHJJJKKLJLJJIIIIJIIJJJJIJIIGHFFFFFGEEFFFEEFFFEFDEEEEDEEDDDDCDDCDDECDEDDDCDFDEDEFFDFFEGEEFGFGFFFFFFFFEFFEDDEEDDEEEFFFEFFFEFFEEDDDDAAAA@@@?>?>>=>>>>?@ABBCCDDDFFEFGEFGFFGHHHIHIIHHGFGEEEDDDDEEEFEDDCCBCCEFGIKJLLLKIGEDB@@A@BCDDFEFFFFFGGGGHHIIJKKLKLLKLKJJHGGEEEFFGGJJJLKKKJIIIIHHHHIIJJIJIIHHHGFGFFGFDFFFFEFEEEEEFDEEEEEDDDEEDDEEDDDDDEDDEEDEDEFEEEEFFFEEFFFFFFFGFFEEFFEEEFEDDEEEFGFGGGGGFGGFFEEEDCCBBA@A@@???>>>>??@?ABCCDDEFEFFFFFFFGGGHHHHIHIGHGFEDEEECEEFEEEEEDCBBCCEEGIJIJKJHHFDCA@AABCDEFGEFFFFGGGGHJIIJJKKLLLLKKKIHHFFFFEFHIJKKKKJKIIHGGGGHHHHHHIIHHHHGGFFFEFGFFFFFFFFFEFFFFFFEEDEDDEDDEEDDEDDDDEEFDEEFFEEEFEGFEGFFEGFFFFGFFFEEFEFFFEEFFFGHHHHHHIHHGHHHGFFEECCABABAAA@?@??>@@AAABBCDDEEEFFFGEFFGGGGIHIIHHHGFFEEEDEDEEEEEFDDCBBCBCDFGGIJIIIHFEDBBBAACCDDEEFEFFFGGGHHHIJKLKKLLMLLJJJJHGFGEFGHIHIKKKJIIIHFGGGGGHGHIHHHHHFFGFEFGFFFEEGFEEFFFFFEEFFEEEEEDDDDEDEEDEEEEEEEEEDEEEEFFEFFEFFFFFFFEEGFGFEEEFFEFEEFFGGHHIIIKHJJIIIJIHGFEDBCBBCBBBAA@@@?@@A@BBCDDDDEEEFFFFFGEFGGHHHHHHGFFEEEEEEDEEEFEEEDDBBBBBCCDEFGGGGFEDDBBCBBBBDEFEDGFFGFGHHIIJKJKMKMLMLLLKJHHGGFEFGGJJJKJKJIIHGFFEEFFGGGGGGHGFGFFGFGGFFGFFFGFFFEGFFFEEEFEEEFDEDDEDDDEEDEDEDCFFEFFFFEGFFEFFFEGFFFFFGEFGFFFFFGFFFFGGHIJJKKJJJJJJJJIHHFFEDCCBDDDCCBCA@@AABAABCDCEFEEEFEFEEFFFGGGHHHHGHGGFGEEFDFFFGFFDDDDBBBAACBDDEEEFEEEEDBBBCBCDDDFFFGFFGGGHHIIJJJLKLLLMMJKJHHIGFFFFGGIIKKKKJIHGGFEEEDFGFGFFFGFGGGGFFGFFFFGGFFFFGGFFEEEEEEEEEEEEDEDEDDDFEEEDEEEEFFFEEEFFEFFEFFFFFFFFEHFGEFFFGFEFFGIIIJJKKLLKKKKLKKIIHGFFDECDCDDDDBB@AAA@ABBCCEEDEEEEFFFEFFFGGHGFHGHHFGFFEFEGEFFFEGFFFDCCCBBBBBCDDDEEEEDDDCBCCCDDFEEFGGFGFGGHHHIJKJKMLMKLKMKJJIHHGGGGGIIJKKKJKIHHFEEDDCEEEFEFFGFFGFEFFGGFFGEFFGFGFFFFFFFEFFDFDEEDEEEFDEDDDDEEEEFEFEEFEFEEFFFFFGEFFFFFGGFFFGEGFFGGHHJIJKLMKLLLMLLKKKJJJHGFFEFEEEEEEDCBBBACBCBCDEEEEEFFEFFEFFEFHGGGHHFGFGGEFFFFFGFGHGGFFEECBBBBBCDDDDEEDEDEEEDCCDDEEEGFFFFGFGGHIHJJLLMKMLKMKKKJJHIHGGFGHHJJLLJKJHHFFEDDDDCCDDEEFFEGEFFEGEFFFFGFFGGFFFFFFFEEEEEDEEEEEEDEEFEEDEFEFEEEFFGEFFEFEGFFEEFFFFFFFGGFGGGGGGGHGHJJJKMMMMMLLMLKLJJKJHIGGFFFFEEEEDDCCCCBCDDDDFFFFFFFFEEFEFGFFFHHHHHGFGGFFEEEFGGHGGGGFFDECCDDCCDEEDDEEFDFFEFEEEEFDFFGFFFFFFHIIIJKKLLLLLMKLKJJIIHHHGFGIJKKKKKJKIGFEECDCCCBCCECEFEFFFFFFFFEFFGFGFFFGFFEFFEFEFEFEEDDDDDFEEEEEEEEEEFFEEEEGFGFFGEFFFFFFFFFFFHFGFGHHGGHIIJKLMMNMMMMLLLLLLKKJIHHGFGFGGFEEEDCCCCDDEEEEFFFFGFGFFFGFGGHGGGIHGHGFFEFDEDEEFGIHHHIGGFEEDDEEFFEEEEFFGGGFGFFFFFEFFFFFGFGGHHHHIIJJLLLLKKKKKIJHIIHGFHHIIKKLLKKJIGFEDBBBBABCCDCDDEDDFFEFFGFFFFFGFFGFFFEEFEFEFDEEEEEEEDDEFDDFEEFEEFFEFEFFFEFFFEFFEFFFEFFEFFFGGGGIIIJJKKKLMMNOMLMMMMMLLKKJJIIIHGFHFGFFEEDDDEEEFEFFFGGFGFFFFGEFHFGFHGGGGGGFFEDDDDCEFFHHIIIIHGFGFGFEFFFFGGGHGIHIHHHHGHGGGFFFFEFFFGGIIJKKIKLKKLKKJJIIIHHGHGIJJKKLKKLJIIGEDCBBAAABBCCDDDDEEEFFFFFFFFFGFFFFFEFEEEFEFFFEEEEEEEEDEEFEDFEEEFEEEFFEFFFFFEFEEFEEEFFGFFFGGGHIIKJKLMMMMNOMMNLLLMMLLLLKKIJHHIHGGGGEFFFEEFGGGGGGGGGGFFGFFEFFFEFFHHHGHGGFFDCCCCCDEFGHJJJJJIIIHHHGHHIHHHIIIKJJKKKIIHHHGFFFFGFFFGHHIIJKKKKKKKIJIJIIIHHHIIIJJKLLKKLJHGFEDCAAAAABAABCCCEDFEEFFFFFGFFFFFGFEFGFEEEFEEEEEEEDFDEFEFEEEFFFEEEFFFEFFEEFFFFEEFFGFGFFEFFFGGIIIJLMMMNONNONONMMMLLLLLKLKJJJJHHHIGGGFEFFFGGGHHHHGHHGGFHGFFGFEFGGGHHGGFEFECCBBBBCDFHIJKKKKJKKKJJJIIIJIJJKLMMMMMLLJIGHGGGFFFHGGGIHIIIJJJKKKIIIIHHIIHGIIHJJKLLMLMJJIGGFCBAA@@@?@@ABCCBDEEEFEEEFFFFFGFGGFFFEFEEFEFEEEDDFEEEEDEDEEEEEEDFEFFEFEFFFFFEEFFGFFFFFFFFFGHHJKMLNONOPPOONNNMMMLKLLLLLKKKJJJHIGGGGFFFFFGGGIIIIIHHGGGFFFGEGGGFFFGGGGFEDDCCABABCEFHIJKLNMMNMLMKLJJIJJIKKLMNOONNLKJJIGGGGGGGGGHHHIIIJJJKJIIJIIHHGHHHHIJJJLLLMLLKJIHEECBA@???@@@@ABCDDDDFFEFFFFFFEFFGFGEFFFEEEEEEEEEEEEEEEEDEEEEEEEEFEEEFFFFFFEFGFEFFEFEFFFFGFHHIJLLMNOOPPPPPOONNMMLLLLKKKKJJIIHHGHHFGFFFFFHGHHIHHIIGGGGGFGFFGGFFGFGHEFFEECAAA@ABCDEGHKLLNOOMNNMMLKLKJJKLLNNOOPQNNMLKIHGGGFFGGGHHGHHJJJJKJJIHHIHHHHHHIJJKKLLMLNLLJIGFDCAA??=???@AABCDEEEEFEFFFFFFGFFEFEEGEFFEEEEEEEECEEEFFDEDEEEEFEEEFEFEFGFFGFFEEEEEFEFFEFFFFGHJJLMOOPPQQPPPPOONNMLMKLKJJKJJIHHHGGGFFGFFFGGGHHIHHIIGGHFFFEFFFFFGFGGFFEEEDBB@A@ACBDFHJJLNNOOPPPONNMKLJKLKMNNOPPQONMKJHHGGFFFFFHGHGIIIJIIIJJJHHGHGHHIIIIJJKLMMMLLKJIHEDBBA@@???@@ABBBCDDDEEFEGFFFGFFGEFFEEFEEFDEEDEEEEEEEDDFEEDEEEEEEFFFFEDEEEEFFEFFFEEFFFEFFFFGHIJMMOPPRQQRQQPPOONMLKLKJKKIJIHGGGGGGGFGFFFGGGGHHHHHHHGGGGFGFFFFGFFFGFGFEECBBA@AABCEGHJLMONOPPQQPONLJKKJJKLMOPQPQPONLKIHHGFGGEFFHHHHHIIJIJIIHIGHGHHGHJJJJKLMMMNLLKKIHFDCBA@@???@AAACDCEDFEFEFFFEEFFFFFEFFFEEDFEEEEEDEEDEFDEFEFEEEFFEEEEEEDFEEEFEFEEEEFEEEEFEFFFGHJKMMOPQRRRQRQRQPOOMMKKJJJIIIHHGHGGGFFFEFGEFFGGFGHGGHHHFFGEFGEFGFGFFEFFEEECCBA?ABCDFGIJKMNPPPQQRPONLMJJJJKKLNOPQPQNNMLIHHGFFFFFGGFHIHHIIIIIJIHGGGGIIIIJIKKMMLMNNMLJIGFDBBAA@@@@ABACBCCDDDFEFFFEFFFEEFFFFEEFDFFEFFFEDDEEFEDDDEEFEFEDEEEEFFFEFEEEEEEEFEEEFFEFFFFGGHILMMOOQQRRRQQQQPONMMKJIIIIHGGHGFFFFFFFGFFFFFEFGFGFFFGFFFFGEFFFGFFGGFFGGEDCDCAAABCDGHJKLOOOQPRQPQPOMKIIIIIKLMONPOOOMMJJHGGFGEGFGGFHGHIHJIIIIIGIGHHHGHIJJLLLMMMMNLLKJHEECBAAAAABABBCCCDDEFFEF