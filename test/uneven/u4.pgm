P5
256 64
255
FFFFFEFFFFFFEEFEEDDDCDDCCDCEEEFFGGGGGGIIGIHHIGGFFFEDDDCDDDDDEFFEFFFHHJLMNQPRSSRRTRRRPQPNLKIIGGGGFFFFFEEEFEFFFFFFEEDEDDEFFFFFFEGEEFFEFGFFGGFEFDDCCBBCCDEGHJLMMOPPQOQPNNMLKIHHIJKKLNOOONNLKKJHHHGGGGGGHGGGHGHGGGGHHHHIHHIIHGHHIHHHGFHGHHGGGGGGGGGFFFFEEFEEFEFFFEFEGEFEFFEEEEEEEDDDDECEECDEEEDGGGGFGFHFGGHHIIIIHGFFEEDDCBDCDDCFGFFEFGGHHJKNNPQRRSRSSRSRRQPNMKIGHFFEEFFGEDEEDEFEEFFFEEDCCDCDEEEEEFFFEFGFFGFGFGFDEDDCCBBCDDEGIKKLNOPQQQPPPNMLJIGHHJIKLKNNNNLLKJJIHGGGFGGGFFGIGGHHHGGHHGHHHHGHHHHHHHHHHGGHHHGGHFGFGGFFFFFFEEFFGEFFEFEEFFEEFEDDEDCDEDDDDEDEDDEFFFGGFGGGHFGFFGGHGHHGHGGFEDDDCBBCCDEDEEEFEFGGIJJLNQQQRRRRRSRRRPOMLJHFFEEEEEFEEFEDDEFFGGEEEECCBBBCDDEEEEFFFEFFFGGGGFFFEDDDCBBBCDEFHKLNONPPPPPOONMKIGHHHGIJKKMMMMLLKIIHHFHFGGFFHGHHGHGHGHGGHIGGHGHHGIGGGHHHHHHHGFGFGFFFGFFFFFEEEEEFEEEFFFFEEFEDEEEDCDCBCCCCCCDDDFFEGGHHHGHGGFGEFFFGFGGFFGEFDDCBCCCBCDDEEEEFFFFGHJKMOOPRQQQQRQQRPPNMKJGFFDDCDDEDEDDEEFEFEFEEDCCBBBBACCEDEEFGFFGFFGFFFFGFEDECBCCCCEEFHJKMMNPPOPPOOMKKJHGGHGGJJKLLLLKKJIIHHGGGFHGGHGHFGHHGGGHHHHHIHIGHHHHHIGGGHFGIGHGFFGFEEFFEFFEEFGFEFFFFFFFEEEEEEDECCBCABCCCCDCDDEFFGFGGHHGGGGEEEFEFFEFGFFFEECCCCBBCBDDEEEFEGGGGHIJLNOOQQPQPOQPOPONMJHGEDCCCDDEDDFEDEEEFFFFEECCCABABCCEEEFEFGFEGGGGFFFFFEDECCBBBBDEFIHJLMMOOOOONNMLJJHHHHHHHIJJKKKKJIHGGHFGFGGGGGFFGFGGIGHHHGHGHGGGGHHFGGGGGHHFGGGGGFGGFFEFEGFFEFFEFEEFEEFGFFEEEDDCCCBBACCCBCDDDDEEFGGGHGHGGGEEEDDDDFEFFEDDDCBDBBBBCCBEEEFFFFEGGGIJLLMONOONOOPONMMKKIGEEDBCCDDDDFEFFEEEFGFFFEDDBCBCCDDEEFFFEEFFFFFGEGFFFEDDBBAAABCDFGHJJLMMMNNNNNMLKJJIHHGIIIJJJJIJIHHGGGFFHFHGFGFGGGGGGHGGGHGGGGGHGHHHGGHGGGGGGHFGGFGGFFGFEFFFEFEFEEFDFFFFFEEEEDDCDCBBBBABCCCDEEEFFFGGHGGGGEEDEDDBDDEDFEEDDCBBBAAABCBEEEEEEEFFGHHJKLMLMNNLNMLLLLKJIHEDCB@AABDDFFFFFFFFFFFFFFEEDCDDEDFFEFEFGEFFFGFFEFFEFEECDBBBBACDCDGIIIKLLLMMNMMKKJJIIIHIIIIIJIHIGHHFFGGGFEGGHGGGGFGGHGGGHGGGGHGGGHGHGGGGGGFHGGHFGFHFGFFFFEFEFFEFEFFFFFFGEFEEDDCBBBB@ABBCDDDCDEFEEGGGFGFFFEDDCCCBCCDDEECDDCAAAAABBCCCEDEEEFFFFHHIJKLKMLLKKKJJJIHGFDCBA@@ABCDDFGFFFFEEFFGFGGFGFFFFFFFFEFEGFEEFFGFFEFFFEEECCCBABBBDDFFGHIJJKKMMLMMLLKJJIIIIHIIIJIHIHGGGGHFGFFGGGGFGGGGGFGGHGGGGGGGGGGHGGGGFFFGGGGFGGFFFFFFGEEEFFFGFGFEEFFFFFEFEDEDDCCBCBCABBBDCDDDEFFFFFFFFEDCCCBBBBCCDCDCCBABAA?AAABCDDDDEFFFFHHHHJIIIJJJIIGGGGFEECBA@@???ACDEFGGHFFFFEFFGHIHHIHGHHGGHFFFGFEFFFGFFGFFFDECDCBCCBBACCDEFGGHHJJLLKLMMMKLLKJJJJIJIHGHFGHFFFFFGGGGGFHFFGGGGGGGEGHHHGGGFGGGGFFFGFHHGFGFFGFGFFFFFEEEEFGEEFEDFEFEFFFEEEDCDCDBBBBCCCDBCDDDDDFFEEFDDDCCBD@ABBBCDCCCBBAAA@@A@BBCCDEDDEFFFGHHGGHIIIHGGGFDDDDDCBB@????@@BDFGGHGGGFFFFGHHHHJJJJIHHGHGGFFFFFGFFFFFFDEEDECCBBACCBCDCDEFEFGGIJJLLLMLMMLKKKKJJIJHHGGGFFFEEFFFGEGGGGFHGGGGGHFFGGHGGGHFGGGFGHGGGFGFGGFFFFFGFFFFEFFFEFEFEFFFEEFFEFEFDEDDDCCCCBBCCDCCDCDEEDDDEDCCBBAAAAABBBCBBCBA@@??AA@ABBCDDEEEEEFFGFFFFFGFFFEDCCBBAA@@???>??@BBDEFHIGGFFEGGHHIJKKLMKJKIJGFGFGFFFFFGFFFEDDEDCCDBBBCBCDDDCCDEEFFHIJKLLLLLNLLLLKIJIHGGGFFFFEFFFFFFFFEGFFFGGFGFGGGGGGGGFFGGGGFFFGGFFGFGFGFFGGFEEFFFFEEEGFFFEFGEFFGFEEEEDEECDCDCCDBCDDCCBCDCCDDBCCABAA@@AAABACCCBABAA@?@@@ABBCDCEEFGFFEEFFGFFEEEDCBA@A@@??>>>?>=?@ACDGGHIHHGEFFFHHJKLMLMNLKJJHGGFFEFEFFGEFFEEDDDDDCCCCCCDDDDCDECDEGHIJKLLMMMNMMLLKJJIIGGFFFFFEFFFGFFFGGFGFGGGGFFGGFFFGFGHGGFGFGGGGGGFFGFFFGFFGGFEFFFFFGFFGFFFFFEFFFGFFEEEEEDEDDCDCDCDCDCCDCBBBAAAAA@AAAABBBABBCBBBAA@@A@?@@ACCCEEEFFFFFFFFEEEEEDCBB@@@>>???>??>?AABCFFGIHHGHFEFGHIJLKMMNMMLJJHGFGFFFFFEFEEFEEEDDDDECEDDDDEDDDDDDEFEFGHJJLLKMMLMLKJJJIHHGFFFEFFFGFFFFGFFFEGFFGFGGGFFFGFFFFGFGFGGFGFFFFFFGFFFGGFFGFEFFEFEEFFEFFGEFFFEGFEFEFFEEEDEEDEEEDDDDCCABBB@@AA@A@@?AAABBBCBCCCAA@@@?@AAABCDEEEFEEGEFFEEFEEEDCCAA??>>=?=>?>??@ABEEFFHGHGGFFFFGIKMNONNMNLKJHHGFEEFFFFFEEEEFEDDDDEEEEEEEEEFDDDDEEFGGHIJKKKLNLLKKKJIIGHGHGFFFFFFFFFFFGGFFGGGFGGGFFGFEGGFFFFFGGFGFGFFGGGFFFFFFEFGEEFFFEFFEFEEFEFFFFFEFFGFFEFFFEFEEEEEEEDCDBABA@@@@??@@@AAABBBCCBCABAA@AA@@@ABBCDEEEFFEFFEFFFFFEEECCAA???>???>???AABCDDFFGGFEEEEEFFIJMONOONMLKIHHFFGGFFFEFEEEEEDEEEEEFGGFGGGGEEEFDDEEGGGIIJJKLKKLKJKKJIIGHHGGFGFGGGFFFFFGGGGFFFFGGGGGGFFFGEGFGGGFFFFGFGGFFFFFFGEFGFEGGFGEFFEFFFFFFGFFGEFFFGFFFFFFFFFFEEEDDCCBA@@@@??AAA@BAABCBCCCCBAA@AA@AAAABBDDDEEFEFFFFEGFFFFEDDDB@?????>@@@@@ABBBCDDEDEEEDDDEEGIKLONNNNMLJIHGGGFGFFEFEFEEFDEEEFFFGGHHHHGHGGFFFFFFFFGHHIIIKKKKJJJIIIIHHHHIGHHGFFFFFFFFGFFFFFGFGFGFEGGFFFFFFFFGFFGFFGFFGGFGFFFFFFFFGFFEEEFFFFFFFFFFGFGGFFFGGGFGGGFEFFEDDCBB@?@?????A@@ABACBCCBBCBBAA@@@@AAABCCDDDEEEFEEFFGGHGGFGEDBBA@??@?@AABBBABBBCCCBCCCCDCEEGHJKMNOOMLLJIGGFGFFFFEEEFFEEEFFFEFHGIIJIJJIHHFGFFFFEFGGGGHHIIJIIJJIIIIIIIHHHHGFGFHGGGFFFFFFGFFFFGFGGEFFFGFFFGGGGGEFGGGFFFFFFFGGFFFFFFGFFFFFFFFGGFFEFFFGGGGGHHHGGHFGFFEECCBC@@??>@?@@AAACCCCCCDDBBABAAAB@@ABBCDDDEGEEFEFFFGHGIHHGFFDCCAAA@ABAB@CBBAA@@AABBBBBDCDEGHJKMMNLMKKIHGHGGGEEFEFFFDEEDEFGGHHIIJKKJKJIIHGGGFGFGFGGGHHHHHHIIIIIIJIIJJIIHHHHGGFGFGFFGGFFEFFFFGFGGFFGGGGGFGEGFFGGFGGFHGFFGFFFFFFGFGFFGFFFFFEEFFFFFGGGGGGGHHHGGGGFFFEECBA@@@???@@AABBCCDDCDCCBBBBAAA@BBBBBCDDEEFEEFFFGGGHIHJIHFFEDCABA@@BCBBBCABAA??A@A@BABCEEGHJKLLMMLKKIIGGFGFGFEEEEEEDDDFEFGGIIJKKLLKJJJJIGGGEEGEFFEGFGHGGGIHHJIJJIJJIIHGGGGFGFFFGFFGFFFFFGGGFFGFFFFGFFFGGFEGGGFGFFFGFHGFFFFGFFGFFGGGFFFFFFFFFFFHFGHHHHHHIGGFGFFEDDDCBAA?@@@@@ABBCCEDDDDCBCBBBAAA@AB@BBCDDDEEEFFFFFGHIIJJIIHGFDCCBBBABBBCBBAB@??>>?@A@BBDDEGHIKLLMNLKJIIGGFFFFFEFFEEEDEEEEFHHIJKKLKLLLKJIIHHHGFFGEEEGFFFHGFGHIIIKJKJJIJHGFGGFFFFFFFFFFFFFFFFFGGFEFFFGFFFFFGGGGFGFGFGGGGGFFFGGFGGFFGGFGFFFFFFGFFGGGGHHHIIHGGHGHFFEDECCBBAA@A@ABCCCDEEEEEEDCCCBBBBAABAABCCCDDEEFFGEFGIIHHJHIHGGFEDDCCBBBABBBBBA@?>=>>>?ABBCDFEIIKKLKMJKJIHHEFGEFFFFEFEDEEEEFFGGIJKLKLLKLKJJIHGGFEDEDDEEDEFEGFFGHHIJJKJJJIIGHHGFGFFFGGFFGGEEEFFFGFFFFGGFFFFGGFFGFGFFHGGGFHGGFFFFFGGFGGGGFGFFFEFFFFGFGGGHHHGHGHFHFEEEDDCBBBBAA@ABBDDEFEFFFFEDDCCBABAAAAAACBCDDFDEEFEFGFGGGHHJHHHGFEECCCDCCBBBABAA?>?=>>>?ABCCEGGHIKKLLLLLIJHIGGFGEGEFEEEEDEEEEFGHHJIJKLLLLMLKJIGGFEEDDEDDEEDEEFEFGGHIJIJJJHGIGFFFFFEGGFFGFFGGFFGFFEEEFGFFGGGFGFGGGGFGGFGGGGGGFFGGGGFGFGHFGFGFFFFGFFFGFGHHGHHHHGHFFEDDCCCCCABAAABCCDEFFFFFGGEDDCCBBBBABAABBBBCDEDEEEEFFGGGGGHGGGGFFEEEDCCCBBBAABAA@?>>??@@BBDDEFFIKKLLMMMKJJHHGGGFEFFEEDDEEDDEEDFFGHIJJKKKKLLJJHHGFEDEDDDCEDCDDEEFGGIHJJIIIIGGGGFFFFEFFFGFGFFFGFFFGFFFFGFFGFGGFGFGGFGGFGGFHHFGFGFGGGGFGGGHGFFGGFFFGGFFGGGGHGGHGGGGDDDCDCCBBAAABBCDCEFGGHGGGGFECCDBCAB@AAAABCCCDDEFEEFFFGFFGGFGEEEEEEEEEDCDBBAAAA?@?@>>??ABBDDEFGHIJKMMNMMLKJIHGGFFGFEEEEEDECECCDDEFFHHIJJKKKLKJIHGGFDDDDDCDCDCDCEEFFGIIIHHHHHHGGGGFFFFGFFGGEFFFGFFFFFGGFGGFGGGGFFFGGFHGGHHGGGGHHFGHGHFGGHGFGGGFFGGFEFGFGGFGHGFGFFEDDDCCCABCAACBCCCEFFHIHHHHFFEDDCBABBBAAAABBCDCDEEFFFEEEGEEDDDEDEEEEEEDCCCBBAAAA@@@???@@?CBDGHGGIJLMMNNNMLKJIHFGFGFFFFEDEDDCCCDCDDEDGGHIIIKJKKIIHGFFECDDDCCCBBCCCDEFFHHIHIHGGGFGGGFGFGFGGFFFFFGFFGFGFGGGGGGFFGGFFFGFGGHHGHHHGGGHGGHGGGHGFFGGGGGGHFEFFGFFHHFFFFFFDCDCBCABCAABCCBCDEFFFHJHIGHHFFEDCBBAA@@ABABCCDEDEFEFGFEEEDEECCCDDDFFEFEDDDBBBAA@A@??@@@AACCEFHHIIJKLNNNOMMKKJHHGGGFEEDEFDCCCCCBCCCDDEEGHHIIKJJIIHGGFEEDCCCDBBBABCCDEFGIHGGGGGGFFEGFFEFFGEGGFFEGFFGEFFGFFFGFHHGGGGGGHHGHGGGHHGHHGHGGHHGGGGGGGGFGGGGGEFFGGGGFGGEEDDDCCBBBBAABAACBCDEFGHHIIJIHGFEEDDB@AAA@AABBDCEDEEEFFFEFFEDDCBCBDCDEFFFFFEDBBBABAAA@@@AAABBCDFHHIHKJNNOQOOOMKJIIFFGFEEFEDECDCBBBBACCCCDEGGHJIJJJIHGFFEDDBCDC@ABAAABDEEGGHGHGGFFFFFFFGGGFFFGFFFFFFGGGFFFGGFFGFFGGGHHGGHHHHHHHHHHHGGGHHHHGGGGGGGGGGGGFFFFFGFFFEEEFDCCBBBAA@@A@ABBBCDEEGHJHJIIHGGEEDCBBBAAABBABBCCDEEEEFFFFEEDCCBBBBCDEFFFGFFEDCBBAAAAAA@A@BCCDFFFGHIJLMNPPPONLLJHGFFFFEFFFDEDCBCABAAAABBCDFGIIIIIKIIGGEFDCCCBBAA@@@ABBDDEGFFFFGFFFGEGEFFFGGGFFGFFGGFFFGFGGFFGHGGGHFGGHGHHHHIHHHHHHHHHGHGHGHGGGGGGGGGGGEFFEFFEEEEDEDCDBB@A@?@?@@AABBDDGHGIJJJHHGGEECBBBBBABBCBCCCDDEDFFFEFFECCBBABBBCDFFGHHGFFEDCDBAAAAA@ABBBBDEFFHIJKLMNOPQPOMKKHHGGFEFFEEEDECCCAA@@@AACDDEHHHJJKKJHHGEFEDDBAA@@@@@AAACDDEEEGEEEFEFEFGFFFFFFFFFFGGFGFGFFFFFFGHHGHGHHHGGHHHHHIHIHHHHHIHHHHHHHGGHFGFGGGGFFEFFFFDDEECDCBBA@????@@?AABCCDEGGJJJIIHGFFDCCBBAAAABBCBCCCEEEFEFFEFDEDCABAABCDFGHIHIIGFFDCCBABBAAAABABCCEFGHIJLLNOQPPOMLJIHFFFFFFFDEEDCBBBA@AA@CBCFFGHJIJJKJIHGFEEDCBAC@?????@@BBDDEEDEDEEEEEFFEFFFFEGFGFGFGFFFGFGGFGHFGHHHGGGHHHHIGHIIIHGHIHHIHIHIHGFGGHGFGGFGFFFFFEEFEEDDDBBBA@@????@?AAAACEEFHHIIHHHFFEDCCBCAABCBBCCDDDDDEEEFEEFFDDCABBAABDEGHHJIIIGFEDCCBBAAA@ABAACCDEFGIJKMNOPONNMKIIIGHGEFGFEFEDDCBBACAAABDEFGHIKKKLKJJHIGFDDCBB@@?=>?>>@ABCCCCCCDEEEEEFFFGGGFFFFGGFFFGGFGGGFGGHHGGHGHIHIJHIHHHIIIJJHIIIHHHHHHHHGFGGGGGGGFEFGEFFEEEEDCCCAA@@?>>>>??@A@BCDEGGIGIGGGFECCBBBACBBBCDCCDDFEEFGFFEFEDDCAA@@ABDEFHIJJIIIGFECBBBABAB?AAABCCDDGHIJKMOOONNLLJIGFFFEFEFFFEFCCCDBBBBCDDEGHIKLLLLJKJJHHFEEBBA@?>>>>>>??@AABCBBCDDEEFFFFFFGEGGFFFGFFGGHGGGFHGGGGGGGHHHIHGHIIJJIHIIHIHGIIIHHHHHGGGFFGFHGEFEFEEEEFDEDBCBAA@@?=>>?>??A@BBDDEFGHGGGFEECCBCBABBBDCDCDEEEEEFEEEFDDECCAA@@@BDEFJIJKKJHGFEDCBBBAABAABACBCDEFFHIJKMMMMLKJIHGEFFFFFEGEFEEDDDCCCCFEGGHJKKLLMLLKKJHGHFDBB@?@>?>=>>>??@@AAABCCEEEEFFHHFFFGGEGFGFGFGGHGGHGGGGHGIHHHHIIHIIHIIJIHIIIIJIHIIHIHGGHHGFGGGGGEDEEEEEDDECDCBBA@@@>>?===?@@@BBDEFFFGGGFDCCBBBBBBBDBCEDDFEEFEFEEEEEEDDCA@@@@ACEGIJJJKIHGFEECCBBABBCBB@BCBBCDEFHIKLMNKLKIIGHFFGEEFGFFGEEEFEDDDEEFGIIJKMMMMNMLKJIGGFECCA@@>>>=>=>>>>@?@@ABBCDFFEFFFFFFFGGGGGGGFGGFGGGGGGGGHHGHHHHIHIIIIIIIJIIIIJHHIHHIHGHGHGFHFHGFFFFEEEEEEDDCCCBAA?>>?>>>>>??AABCDEEFEEEDDDBCBBBCCCCCDDEEFEFEEEFFFEDEDCCAA@@AACEFHHJJKJHHGEDDCCCBACBBBBBBAABCEEFHIKKJKKHHHGFGFGEFFFFFGFFFFFEFFHHHIIJLLLNMNMLMKKIIGGEDCB@??>>=<>=>=>>=>@@BBCDEEGEGFFEGFFGGGFGFGGFHGHGGHGGHHHHIIIHHIHIIIHIHIHIIIJIHHIIIHIIHHHGGFGFFEFFFEFEDEDDDCDBBA@>>>>>>=>>?AABCCDFEEEDDDBBBABACBCDCDEEDFFGFEFGFFEEEDDBA@@??AACEHIIJJJIFGDDCBCCCCCCCBABAAAAABDFGHIJJIIIGHGGFFFFFFFGGFGGGGGFHHHIJIJKLMMMNMMMLKJIHHFFDCBA@????===><>=>=?@ABBDDDFFEFGGFGFFFFGGGFGGGGGHHHHHHHHHHHHIIIIIIHIIIIIJJIIIIJIHHIHHIHGGGHHHFFEFEEEDDDEDDDCBAB@@??>>>>>?>@@ABCDEDDDDCBBBACBBBCCEEDDEFFFFFEEFEEFEEECBA@??@@ACEGIIJJJHFFEEBCCBDDCCCBBBA@?@@ACDEGHHIHHHHGGFFGFFFFFGGFGGGGGHHIIJJKLLLMLNLMOLLKIJIGGFCCBBAA@@???==>====>AABCDEFFFGGFFFGFFGGGGGFGGGGGGHHHGHHHHHIIHHIIIIIIJJIIJJIIIHJIHIHHHHHFGGGFGFFFEFFEFFDEDDDCCCBAA@??>>>>>?@?AACCBDEDCCCBAAABBBDDEEEFGFFEFGFFGFEEFEDCAA@???@@BCFHHHIGGFFDCCCBCCCDCCBBA@????@ACEEFHGHGFGGFFFFFGFFFFGHFGGHHIJJKKKKLLLMMMMMMKKJJIHGGFEECCBAAA@@@>>===>=>>@BDEDEGFFGFFGFGGFGGGGHGGHHHGHGHHHIHHIIIIIIIJIJJIIIIIIIJIIIGIIHHHHGGGGGHFFFFEFFEFEDDDDDDDDBBB@@??>?????A@ABCDCDCCBBABBABBCCEEFHFFGGGGFFFGEEFFDDCBA@??>@ABDFGGHFGFGDCCCBBBBCCBBB@@@?>=>?@ABDDEFFGFGFFFFGFFFFFGGHGHHIIIKKJKKKLKKMLLLLKLJJHHHGFFFEEDCCCCCBA@>?>>>??@BBBDEFFGFFGGIFGFGGHGGHGHGHGHGHGHHHHIHJIIIIIJIIIIIJIJIJIIJIIIIHHIIGGGHGGFFEFEEEDDEEEEEDEDBCBCBA@@@>???@@AAACACBCCCAA@AABCCDEFFFGFGGFFFGEFFFFDDDCBA@@?@@AACDFFFGGEFDDBBBCCCBBBBA@>?>=<==?A@CDEFEFFFEEEFFFFGFGGFGGHIIJJKKJKKKKKJKKLKJKJJHHHGHFFFFFEEEFEEDBAA??>>??@@BCDEGFGFFGGGFGGFGHGGFGHGGGHFHHIHIIIIJIIIIIIJJJJIIJJIIHJIHIIHHHHHHGHGHGGFFFFFDEEFFDDEFDDDDCCBB@A@@???@?@ABBCBCBBAAAAAAACDEFFFGGGHGGGFGGFEEFEEDDCBA@@@?@ABDDEEFFEDCCBBBAABBAA@@?>=<<===>?ABCCEEEFEEFFFFEGFFFFGGHHJJIJKKLLJKJJJJIIJJIIHHGFFFFEEFFFGFGGEFEBBA@???@A@BCCEFEFEGGGHGGGGGGGGHHGGHHHHHHGIHHHJJIJIJJHIIJJIIIHIIIIIIHHIHGHHGHGGFFFFFEFEEEEEEDDEEEEECCCCBBBA@@???@@AABABBAA@AAAAACDCEFFHHHHHIHFGFGGFGEFFECDCAAA@AACBCDCDDECDCCBBBABAA@@?>>>><=;;<=>AABCDCFEEEEEEFFFFFFFHIHHJJJJKJKKJKIHHHIHIHHHGFFFDEFEFFHGGHIGHFFDBCA@@@@@ABCEDFFFFGGGGGGGFFHGGGHIIGHHGIHIHHHHIIIIIIIJIJJIJIIHJIJJIHIIHHGHHGHHFHFFEEFFEEEEEFEEFFEEEEFEDDCBBA@A@@@A@BBBCBBAA@AABBBCEEGHHIIGHIHGGGFFFFFFFFEDDBAAABABCCBCDDDDCCBCABBA@@@?>@==<<;<;;<=>?ABCDEEFEEFFFFFGGGFFGIGIJJKJJJJJIHHHGHHHGGGFGFEEEDDEFGGIIJKIIGEDCB@@?@ABDCDEEFFFFGGHHHGGGFGHGGGHHHHHHHHHHHGIIIIJJJJJIJIIJJIIIIJIIHGHHGGHGHHGGFGEFFEEEFEEEEEFFGFFGEEEDDCBC@A@AABABCCBCBBAAAABBCDDFGHHJHIIHHGHHGFFFFFEEDEDCCBBABCCCCECDCBCBCBAAAAAA@??>=<<<;;;<<=>?ABCCDDEEEFFFFDFFFFFHHIIIJJJJJIIHGGFFFFFFFFFFEEDECEEFGGJJKKKJIGEDBBAA@ABBDEFFFGFGFGFGHGHHGGGHHHHHHHHHHIHJHHJIHHIHIIIJJJIIIIIHIIHIIIIHHHGHGHGGGGFEFFFFFFFGGFEGGGGGGFEFECCBAAAABBABBBCBBAAAABBCDEEFHIIIIKIHGGGGGEEFEFFEEFECCCBCCDDCBDDDCCCCCBCBAAAA@??==<<=;:;;<<>?ABBCDEEEFFFFFFEFFGGGHIHHJIIIIIHGGGFEEFEEFEEEDDDDDEDFGHHJKKLJJHGDCAAAABBCDEDEFFFFGGFHHGGHHHHGHHHHIHHIHHIIJIIIHIIJIJIIIIIIIIIJIIHIHHHHHHHHGGGGGGGFFGGEGFFGGGHHHHHGHHGFEDDCBBBBBBBBCCBCBBBBAACCDEFGGHJJIJIIHHGGFFFFFEEFEEEDDDDDDDEDEEDDDEDDDDDCCCBAA@?>==>=<<=<<==?@@ACCDDEFFEFGGFGFFFGGHIHIIJIIHGGGFEFDDEDEEEDCDCCDCEEFGHJJKLLJHFECBB@ABBBCEEDGFGFGFHGGGHHGHGGHHHHIIHHHHHHIIIIIJIIIIIIIHHIIIIHIIHGHHHHHIGFFFFGGFGGFFEFGGGGIHHGIHHHHHHFEFDEDCBBCCCBCBBBCCBCBCCDDEFGIIJIJHJHHHGGGFGFFEEFFDDDDDDCDEFFFEFFEDDFEFEDDCCA@A@??>?>>=====>>@@ABCDDEEDEFFFEGFFGGGHIIIIIJHGFGFEEEEDEEEDEDDCCDDCCEEFGIJKJJIHFFCBBBAACDCDEFFGGFGGHGGFHGGHFHIHHHHHIHIHHHIIIIIIJIIHIIHHIIHJIHIHHGHHGGGGGGHHGEFGFFFFGGFGGHHIJIJJJIHHHHGGEDEDDCCCCCCCCCCCCCBCDDFFGHHIIJIIIIHHHGFFFFFFEEFEEDDEDEEFFGGGGGHFGFGGFEFDDABA@AAA???>>>=>>>ABBBCCDFEEEEEEFGFFFGGHHHHHIIHGFFFEEEDEDFFEEEEDDCCCCDFEFGIIIIHGFFDBBCBBBCDEFEFGGFFHGHIGGGHGGHHIHHHHHHHHHIHIIIIHIIHHIJIIIIIIIHHHHGHGHGGGGHGFGFHGFFGFFGGGGHHIIJJJJJIJHHHGFEDCDCCDDBDCCDCCDDDDDEFFGIIIJJIIIHIHGGFGGGFFFEEFEEDEEFFHGHIHHHHHHHHHHGEDDCB@AAAAAAA????>??@AABCBDDEEFEFFEFFGGFHHHHHHHHGGFFFFEFFEEEFFDEEDDCCCCDEEFGHIHHHFFECDBCBCCDDEFFFGGGGGHGHHHGHHIHHHHIHIHHIIHIIIIIJHIIIIIHIHHIHHIHHHHHHGHGGFGFFFGFFFFFGGHGHHIIIJJJKKKJJJIJHGFFEEDDCDEDDDDDDEDEFEEGFGHHHIIJIJHHGHHFGFFGEFEFFEEFDFFFHIJIKKJJHJIIIIIIGFFCCCBACBBBBA@@@@??@@AABDCDDEFFGFFFFGGFGGHGHGHGHGFFDEFEEEEFEEEEECCCCBDCCEEEFHFFFFDFDBCCCCDDEEEFGFGHGGGHGHGHHGHIIIIHIIHIIJHIHHJJIIHJIIHIIHIHHHIHHHHGGHHHFFGGFGFGFGFFGEFGIHHIJIKJJLKKKJIIIGFEEFDCDDDDDDDEDFFEEFHGGHHIIIJJIHHHGGGGEFFFFFFFEEEEEFFGHIKKKKLKKKLKJKJHIGFDDCCCDDDDCCB@A?@@@AAACCDEEEDFEFFFFFGGGGGHHHHHFFGEFFFFFEFGFFFFDEDCCCBCCDDDDFFGFFFDDCCCBCDEEFEFFGGHGGHFGHHHHIHHGIHHIHHIHIIIIIIHIIIIIIIIIIHHHHGHHHHHHGFFFGFFFFGFFGGGFFFHHHJJJJJKKLKKJJIIHFGDDDDDEDDDDEEEEFFFFGHGHHIHIHIIJHIHGGGFFFEFFFEFFEEEFFHHIJLMLLKLMKLLLKKJIHGEDECDEDEEDCCA@A@@AABBBCDFEFFFEFFGFEGGGHHFHHGGGFFFFEEEEFFGGFGFDEDCCCCCCDDEEEEEFEEDDEDDDEEEFFFFGGGGGGGHHHGHHIHIIHHIIHIIIIIHHJJIIIIHIIHHIIHHIHIGHGGHGGHFFFFGFFFFEGFGGGGHIIJJJKLJKKKJIIHGGFEFDDDDCEDEDEEEFGGGFGHHHHHIIIIIIHHHGHGGFFFFGFEFFFEGGGGIJJMLLMMMMMLLLMKJJHGGEEEEEEEEDCCAABA@BBCCDEDDFEEFFEEFGFFGGHGHFGGGGFFFEFEFFEFGGGGFFEEDCCCCBCDDDEEEFFEEEEDDDFEEEFFFFGGGGHGGHHHHHHHHHHHIJHIHIIIHHIIHHIHHHIIHHIHIHGHGGGGGGGGGGEGGFFGFFFFGGGIHHIIJJJKLJJJIJHHFFFEEDCCCDDEEDEFEGGGHHHHHHHHIHHIHIHGGHFFFFEGEFFGFFGGIHHIJJLMMMMLNMLLMMMKKJIGGFFEGFFFFEDDBCBBBBCCEDFFFFFEFFFFEEGGFFGGFGGHFGGFEDDDEEFFFGHGFGFEEDDDDDEDEEFFEFFGFFGFEFGFFFFFGGGGGGHGHGHIHHHIIIIHIHHHHIJJHIIJIJJIIHHHHIHHHHGGGFGGFGGGGEGFFFFFFEEFGFHGHHIJJJKJKJJIIIGGFFDDCCCDCDDEEEEFGHHHHHGHHHHHIIHIIHHHHGFFFFFGFDFGFGGHHIJJKLLMNMMNMMMKLLMJJJIHHHGGFGGFFEDDCDCCDCDFFFFFGFFEFEFFFGFGGFHGGGGGFGFEEDEEEEFFGGHIHGGGFEFEEEEFEFEFGGGHGGGGGGFFFGHGGHGFHGGGHHHHHGGHHIIGIIHJIHIIIHIIIIIIHHHIHHHHHHGGGGHGHFGEFEFFFFFGFFEGFGGHHIIIIKKJKIJJGHGFEDCBCBCCCCDDEFFGGGHHIIIIHHIHGGHGGHHGGGFGEGFFEFGFFHHIIJJLLMMMNMMMMMMLMLLKLJJJIIGHHHGGFFEDEEDDDEFGFGGHHGFFEFFFEFGFGFFGGGGHGFFEFEDDEDFFGIIIIIIGGFHFFGGFGHGHGHIIHIHIIHIHHGGGFGGGGFGGGHGIIGHHHHIHIIIHIIJHHIHHHHIIIIHHHIHHGGHEGGFGGFFFFFFFFGEFFFFFFFHGHHHJIKJJJKHHGFEDCBBBAABBBBCEFFGGGHIJIIHHIIHHGGGGFFGFFFFFEFGFGFGFGIIJKKMMNMNNOOONLNLMLMMMKLJJIIIIIIHGGFEEEEEEFGHGHHHGGGGGFFEFFFFFFGGGGGFFFFEEECDCCEEFHIJJJIIJIHGHHHHHHGGHIJJJJKKIKJJHHGHHGGHGFGHHHGHGHHGHHHIIHIHIHJJHIJHIIHHIIIHGHIHHGHHFHFHFGFFFFGFFFFFFFFFFGGHHIJIJJJJKJHIGGEDDBBAAAAABCADDFFHHHIIIJIJJIHHHGFGEFFEFFEFEFFGFGGHFIIJLMMNNOOOOOONNNLLLLLLLLLKJJJJIHIHHGEEFEFFHFHHIIJHHGGGFGGGFFFFFFGGHGGFFFEDDCCDCCDEFHHIJJKLKKKJIJJIJIIIIJKKKLKLLLKJJHIHHGGGHHHGHHHHIHIIIHHHIHIIIHIIIIIIIIIIIJIIIHHHHGGGHGGGGFGFFFFFFFEFEEEFFFFHGHHIIJJIIJHGGFECBBBA@AA@ABBCEFFHHJJIJJJJIIHHGGFFDFEEFEFFFEFEFGFGHIJKLNOOPOOPOPPNNMMLLLLLMLKKLJJJIIHHHHFFEGFHFHHIJJJIIHGGGFFFFFGFGGGFFGGFGFDCCBCCBCDEFHIIKLLLMLMMLLKKJIJJJKKLMLMMLLKLJJHHGGGGGGHHHFHGHHGHHIHHHIHHHIHHHIHHIHHIHHHHIHHHGHHFGGGGFGGFFFFFFEGFFEFFFFFFGHHJIJJIJHHGFDDDBAA@@AABACBCDEFGHIIJIJIJIJHGGFGEEEEEEEEFEFEFGFFFHJJKMNOOPPQOPPPNOMMLKLKLLLLLKKJJIIIIGGFGGGGGHIIIIJJJJIHGGFFFEFFFFFGFFFFFEEDDCBBBBCDEGHHJLLMMMMMNMLKKKJKJJKLMMNNOPNMLKIIHIGHFGGGHGGHHHHHGHHIIHIIIIIHIIHJIHIIHGHIHHHFGHGGGGFGFGGFFFFEFFFFFEEFFFGGGGGIHIIJIJHGGEEDCCABA@AA@BBDDEFHHIHJJJJJIJHHGFFEDEDEECEEDFFFFFGFHHJKLMOPPPRRQPPPPNNMLMLKLKKLKJJIIIHHGGGGFFGGFGHIIIIIIIIHGGGFFFEGFFGFFGGGFEEDCBBCBBCCEFHHKLLNNNONNNNLLLKKJKLLLNOOOOONMKKJIIGGGFGGGFHGGGGHIHHIHGIIHHIIIHIHIHHIIGIHHHHGHHGHGGFGFGEGFFFFFFEEFFEFFGHGGGGHHHHIHIHGFFEDCCBAAA@ABCCEEDFGGHJIJJJIIIHHGGFEEDCDEDDEEEEFFFFGGIJJMNOPQRRQRQRPPPOMMKLLKKJKJIJHIIHGFFGFFFFFGGHHIIIIIJHHHGFFFFFGFFFFFFGEDEECBCBABBCDFFIKLLNOOOPOOOMNLLJKJJKLLNOOPPOOMLJJIHGGGGGFGHGGGHHGGIHHHIHHIHHHGHHHHHHIHHHHIGHHGHGGGGFEEGFFFEFEEEFEFFFFGFGFGGHGGHHGGIGGFGDDCBBBABBBBCCDEFFGGHHJIJJIIIIGGGGEEDCCEDDEEFEFEFFFHHIKMNPQQRRRQRRRQPPNNLKKKIJIJIHIHGFGFFFFFGFFFFGGGHHHIIGFGGFFFFFGFFFFFFFEFEEDCCABBCCEFHJKKMNNPPOPOPNMMKKJJJJKLMNOOPONMMJJIHHHGFGGHGHGGHGGGHIIHHHHGHHIIIHHHIJHHHHHHHGHGHFGGFEEFFGFDEFEEFFFEEFFFFFEGGFGFGGGHGFFFEDCBCCCCCCDDDEEEGFGGGHIIIHIIIGHFFEEDCDDCEDDEFEFEFGHHHJKMOPQQRRSRRSQRRPOMMLJJIHHHHHGFFGFEEFFFFFGGFGEFFGFFHGGFFFFFFFGFFGFFGFFFEEDCBBABCCEGHIKMMNOPQRQPOOMMKKJJIILLMNOOONNMLJJJHHGFGGGGFGGGHHHHHGHHHHIGIHIIHHHIIHGIHHHGHGHGHFFFGFFFEFEEEFFFEFEEEFFF