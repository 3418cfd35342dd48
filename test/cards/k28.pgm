P5
192 64
255
NLJJKKLKKIJKLJLKLJKKJJLJJHLJIKJIIIJKLIKIJIKKJLKKKKKKJJKKLIJINKLLMMKLNPQTSSTUTUVUVUVUUSSSQRQPOMPOMMLMNLNLLMKLLKNLKNLKLLKLMLJMJKKMKNKJKMLLNMLNOMMJHEDEIKMOSSUUTVUX[[\\[ZVTPNMKMLNRSVVYZXXURNMMMMMLKNMKLKLILMLMIKKMLKJKLJLKJKKJKIJIJIJMKLJJJJJJILKJKJKJLLJKJJKLLLMLMNOOQPRQRSTSTUTUTUTUSSRQQRQPMNNNMMLLNLNKMLKMLKKLKKJIKJKMLMKKLMKKLMLKMLLNMMMNMONKHFGFIJMQRVWYXWXYZ[]][XXRPLIJIKNORUXWWYVTRPOMNKMKKLMJLMKLLKJLMKLJJJIKJLKLKIIKKKKJJJKKJKILJKJLKLJLJJLLKJKKKKLJKIKLLMJNNPQSQTSUTTUTUTTURRRONONOMMNNNNMLNMKLKKMLLMKMLKKKLMJKJKLMLLMMMKKLKLKLLMNNPOMKHFDDFHLQSWXYXYYY\YZ[ZVTQLIIHFJKMSTUWUVURRNMMLJKLLKKJNMMMJLKLKMKJJIMJLIILIJJIIJJIJKMKJJIJJKIKJILHIJKLKKKJLLJKKLLMLLLLOMPPSOTUSSTUUSRTQRQQOMNMNMKMLKKLMLKKKLKKMKNJKLKLKNMMKLMLNKLKLMMLKLLLMMMMNMKJGECEGIMMQUWZZZ[Z[[[ZWUSNKHGGHJKOQSTUTURRQLLLLLMLMJLKNJKJLKIJOKKKKKKJJKJKIKLJJKJIIJJKGKJJKJJIJIJJJLJKKKKJLKJKLKMMLNOMNRPQPSRQRSURTSSQQQPNONMLLLKKMKLNLKLMKMMKLMNNMNKKMKMMLLMLLOLMLKMMLNMLMMNMLMLIGDEDDEGLOUVXZXXY[ZZYVVROLHGFFHJNQRRTURQQOMNKNMKLMLKLKKKJKKLKKMJKKKLJMKJKJKKJJJIKKIJKJJKJKJJJLKKJLKIIKKLJKJKJKLJMMOOMOPPPPPROPQRPQRRRONNNLLMMMLJJMJJKKLNJLLMLLNKLNLJLKLNKLNLKLLLLMLMLKLLMNLLNLLKGFFFCEEHKMPRVVWXXWXZXTQQOLIIGHGJNPSRURPONLMNLKKLLLKJLKJJKKLJJKKLJKKKKIJJJIIKLIMIKKLKLJHJIJKKLHMIJKKLIIKJHKKJLKLLLKLKNOPNPQOQPPPRPOROPPOOMMKKJJJJJKKKLJLKLLLMKMNMLLMMNMMMLLMLNLKJJKNKLKMMMKMKLKJKIDEECDDDIKNQTTUTUVWUUTSSQNMLIHJLLOQTRQQPNOLLJKLKLJLMLLMKLJJMLKKKKLJJJJKJKIJJJJJKJHKJIIHIIJIJJIJIJJJJKIJKLKKKLJJKLJLMLNMOONQOQPQOOPQPMNNLLMLLKJKKJKJJKKLMLLNMLLLLPLMMNNOMMLLLOOLLKLKMMKLKKKLMMLIKIHFECDEEGLLMOQQQRQSSTTUSTPQMMLMMMOQUQPLMLMMLMMMLMLJLMLKKLKKJMIMKJJJLLIKJKIKJJJHIIIJKJJHHJJIKJKJJLKIKKLJILKJLKLLLLLNNMNOOQLQQNPQMLNNMKLLLJJLKKHIIKKGIJJLKKMMLKKLLONNNMMNNLNKNLMKLLLKLMMLKMMLLLLLKJGEDDCEEIGHKLLKMNOPSTSTUUUTSQRPOQRSOPMMKKKJKMMKLKMKKJKLMKKLJLKJJJKKKJJJIKJJIJKGJJKKJKJKJJIJJJIIIJKJLIKJHKIMJIKLKLLLKLNMLMOLPPNOOOLMMKMKKJKLGIIKIHIJJKKLKKMNMOKMMNNPMONNOMLMMLLNKKNMMMKLMLMLMMLIJHGEEFFGEHGFHIIHHKLORSTVVWXWWUTTRSQRPLLJIIIJLKLLKLLMLLJKIJLLMKKJJLJJJJJKIKJIJHHJJIKHJJJHKHIKKIKLJJJJIJIJILIILKMKJKKKLKKNMMMNLNLNLKJLLLKIKHIHIIHGJJJIHJKKLLLOLMLOONNOPONOOONNMLNMLKLKJLNMLMLMKLJKHHFFEGFFHIGGGEEEEFLMPSSVWXYYXXUUUUTQNMLJIHKIKKKJLLLKJKJJKKJKLJMJLKJKLJJIKLJIKIJJJJJKJJJJJKKJJJIJJKLJKJIJJJKKIKMJIKKLKKLKLMMLLNKLMMJKJJIKIIGHGHGHGHJJIJKIKMJLMMLOMLPPNPOOOOMQNOLLLMKKJKKKMNNKJKHIHGFFFFJIIIGGFDEDDGJLORTVVXXUXWWWTTPNNKJHGHJJINLLLLMKKNLLLJMKJKJJIJKJLJJJKKJJJIHIIIJIJKIHJJJJIIIIIIJIJIJJKJJKKKJKIKLKMOLKKKLMMLKLKKIKJJJIIGGIHIFIHHHIIKJKJLKNLMNNPMPOOOQOOPNOMNMNLLNMLMLMLLLMIHHGDEGFGIKJJJGHFCCEEGKMPQRUTWXXXWYWTTPLKKIIHGLKLKLMLMLLLKKLKKMKKLLJIKJJJJKHJJJKIHIJIKIIJHIJHIIJJJJKJKJIIJJKKJJIKJLIJMKJKKLKKMKKLLKKLJKJKHHHJHHHGHGIIIHHJJKIJKLLJLMNLNOPPPQOQOQOOOMNLLNKKKJLLLKLJHFGGHEGIKMMKKJGECEFEHLNPPQRTTUWWWXUSRNOMLJJIIJKKKMLLLIMKJLLJJKLLJJKJJKKJLJLLLJJJJKHIHIKJKIKIKIJKJGJJIJHKKJJIIMKIJJJKMJLLNLJLKLKNMLLKJJIIHHHHFFEIFHIGJIHHKHJIIJLNLOMNONMNNPPQOMMNOPKLKMNKKLJKIIJIIIGFGKKLLMNNKKKHGGEGJLOQQOOSSSVUUTSRPNKLKKLLKLLMKMMKJLMLMJJKKLJKJKIKLKJKIKHJJJKJIJKJJHKJIKJIKIHIJKHKIJKKJIKIKKJJKLKIJKMKNKMMLMMLJJKKKJIIHGHGGIGGFHHGGGGHKIIJJKJLMNNMPPPPQPRQMOOONOLNKLLKLIJLKIGHKJIJKMMNPQOOONJJKJIILMOONNONOQRSTSPONMLLNNMNNNMLKKMMJKJKKLLJJKKKKILJJJJKIIIIJJJJHHJKIIJIHHIJIJJJKKJHIHJGHJKJKLKKJMLKJKLLKKLLMNLMMKLKKJIHHHJHHHGEGGGHGHHKHIJKIIKMLNOOOQRPPPORPOMNPMNMNNMJMKLJLJHKKJKLOOPSTTSQQQOONMMMNMMMNLLMMPQPQOONMONMQQOTQPMNMMMKLJLLLLKJKKKHLIJJJKJLKIKJIIJIIKIIIJIIIJKJIKIIHKIIIKLJIIIJIILLJKLKMKKMKMMJJMJKMKLIKJJHJIFGIGHGHGGIIHGHIIJJJKJKMLNNOPRPOQQOPOONMPPLKIMKLKMJJKKJKNMPSTTUWSUSTTRRQPOPNOOMKIJJMNNNPPMLLNOQSSSRSPOLMMMNIJKIMKLLMMLKLJKKJIJKJJIHJIIIJIIKIJJJIIIGJKLIJHIJIJKIIJHHJJLKLJNJKLLLKKLMLLLKJKJIIKKIHGEGGEGGFGFGFHFGIJKIJKKJMNNONQPQQPQOPORNNLOLMNMLMLJLJJJKMMPQSTUWWVVTTSTSQQOOOMLMKIJKKLMNNNLLPPQRTSUUSQOMMKKKKMLLLKJMKLLJKIKLJILKLIKIHJJIHKIKIHJKIIJJIJHIHIIJJIIIKJJLKJJHKJKLJKMJKLMLLKMLJILJJKJIHHGHFHGGHGHGFEHGGJIJJKLMLONMNPPPQRPPQOQPNPPMNNLJLJJKKHJJKLNQSUWUWVUUUWUSOQMNKLLKJIIIILLNNMKOOQQUSTXVSQPMNNLLNKMLKIKLLJKILLKIIJJJJHJHKHIJHJIGIIGGIHIJIHHIIJHIIJJJJJKIJIJIJKLKJMKKMKLMKLKJJKLJKJHHIJGGHFHIGGFFHEHIGIFJIJLJMNMOPORQQQQPQOOOOPNOLLNKMKLKHJHJLMPQSVWVXVTUUUURPOLKJJHIHJIJKMLMKKLNNPRTUTTRQPMLILLLLLKJMLILJKJJLLJKJIKJJJIKJHIJJHHKJJIGJHJIHIIJJLKIIJIIJJJJLIIIKJKKKKNMKJHJLKKKKJKLIJLJHHJHHGIGEHGGFGIIHIIGJIMKMMNNQQRPPTQOQOOMLMMMMMLKNMKJIEGJIKOPRUWUUVWVXUUQQNMJGHIHKJHKJKMLKKKKMMSRRURPPNOMMKLNMLKLLLLLJIJJKKJKJIIHJJIIJIJJIIIKIIJJHJIJIIGHJIJHIILIKJKJJKJIKJKKKKLJLLJJILKKKJKJKHJIJJGIHIHFHFIGFGHFIHHGIILMLPNMOPPOORRQQPROOOMNOLMMNMMKJHIJKKNNRQSTUTSTUUWTQMLIJFIJHIKIKJIJHIIJJNPSQTSPONNLNLMLLLMKMNJKKJLLKKKJKKJIJIKJHHJIHGHIIJJJJIKHIHHIJJJJJIKIIJJIKKKJJJJKKKKJLKKJLJJKJIKKJHJIIIKIJIIHGFGHFGGIHGFIJHKLLLNNPOQQQOQQPPQNONLMPMMLMKMIJIHHJJMLMNMRPQSSUVUURNKHIIGILJJJLIJIEEHFINNSRQPPQMLOKMKNLKKKMILLKKJJJKJKHJJLIJHGIJIKKJIJIKHJJIIHJIJHIJIILKIJILKKIILKIHJJJIMKLKJJJKKJLKMLJJKKKJJJKIHGHFGGHFIFFHGJIJJLKMNMOPRPRSQSPQPQOOOOMMMNMKKIIHHIJJHHIJJJMNPQQVWVSSPKJIHHLILKILHGEEGEHJOPRRPPNMMNKJKKLKJJMKKKKJLKKKKKHIKHIKKJHHHIHIIIIGHIIJHIIKIJIIJJJJJIKJIJIJIJLLJKKKKMKJJJJJLIJJLJKKKKIJIHHJIHGGIFIFGHHIFIIIJJKMNNPRPRQRRQPQOONNMMLLKKLKKKJGHIHGHEDFEEIKMNRTUUTSQMJJHIJKLKJHHEEEDHJLNQQOOONLMMMKKMLLKJLLIJKKJJJKILKKLLKLHJHIHGJJHIKHIHIJIHJJIIIGIJIIJIJIKJLJLJIKLJKIKJKLJJKJLJKKKKKKLJKKKJJGIJHGGGHGHHGHHIIIJKLPOOOPSPQQQPPQPNOPNNMLKLLKLJJIHGFGECBCCBFIKNRSUUSSOOJJHHJHKLIHFEEDDGJMNOQPOMLLMKMLLLMKJLLJJJJKKJJLJKJJIKKJIIJHIJJIJJIIJIJJJJHJIKKIHIIIJKIJGJKJKJKLJKJIHJKJKKHJIJIJIKJJIMKKJIJJIKIIIIGHFHGHIHJJKKMNMPQOPQQRPPPOPPPOMNNLKNIMJJJJGFGDDBABABFHJMPSSRTRPPLIHJJKKKGEEEBEDGIKMOPOOLMLLMIJMJKLLJJKKKKJJKJJKKJIKKKIHKJJJHHHHJIIIHJKIIGKKJJKIIIJKIJKKIHKKIKJJIJJKKKIJKLJJKLIKIJJJJKLJKIJJIIHGGHGGGIHGKLJKKMNNOPQPPQOPROQPPOOMMNMLLMLJJIFFEBAABA?ADEGJMNONOQPOOLHKIIKKJGFDBBBDGJKNPONMMLMMJLMKLLJKKLKLLLLLJJKKKKIKKIIHKKJIJJIHIKJIJHHJJIHIJKIJKLIHLKKJKKLJKJLJJJILIKJHIIHKIJIJJKKJIKLJJKIKHJHGHGGGHHIHJJJKLJMMNORRPPQPRQQPNNNLNMNMNLMHJIFEECBBACCCDGILKMPPSORQPNLIJHHGJFFCBBBEFHJMNLNMIIKKLKLJLLKKKMJJKJJKLLJJJJKKHJJHLJIJKKGIHJIHJHKIIJIJKHKGIKJKKLJKJJJKGKJKKJKHKKIJIIJKIJIJMJLLKLKLJLJKKIGIIHHHIGHIIHHJLKKLNOOQOQPQQPPQMPMOMNMMLMOLJKHECDCBACDEHJKMOOQQROQRQOMKIIHGJFCDBBBDDFHJKJLIIIKJJKLMLLLKKLKJJKJJJILKIJKLJHJJIIJJHJJIKIJJHHKIJHKIJJKLLIJKJIJKKJKJJLKKKKKJIKJIJJKIHHIJJHJKLKKMKJMLIKHIHJHIHHHGIHHKKJKLMOOPOQQQPPMOONNONLNMMLILKIHGFCAFCDEHJKOOQSSTTRSRPPLNJIGGDDECB@BBDEFGHGGHGHHJJKMMLKLKLLJIKJLLKKJKMKJKIKJJIJIHJIILIIIKHJHJJHHHJJJHJJKJHKHKJJKKJLKKLJKLIKIKHKHGHIJJJKKLILLKLLJKJIIIHHIHIHHHGIHJJKKMLMOOOOPQRQOPONLKLLLMLJMLJIHIHEEDFHJMPORRRUVWVUURQQQKMJGHDEBA@>@BBBDFGEEEEFGJLJKKMMLLKLLKKLKKKLIJLHIIKMIJKJHKJJJIKIIHIKIJKIJIJJKJJKKJIKJIKKJKMJLJJLMKMJHJHJGIIIHHKKJKIKMKKJKKKJJJJGGHFHIEHIIIIKJKNNMNOPPNPNOPMKPNMLMKLKNMLLJJJIFGKKLPPRSUXWWWXVURQQPMKLHGFDDAAA@@@@ABBBABCEFJIKLLKLLKKJKKKKLJMKKJKLIJJIIIKKJHIJHIIIKKIIJJJIJKIJJIKKMJJIJKJLLLIJKNKLJLIJKHJKJIJHJJJKIJKLLLJIKIKJJHJJHHGGIHGIJHJIJJKMMNLMNMNNMLMLMMNNLKNLLMMLMLLJKKJNQPSUUXXXXZVVUSPSONMKJHEDC?A@>?A@?@@@AAADFJKKMMJLJKMMKJLKLJKLLJIKIKJJJLKJJJJJJJHJIJKIKHHKJJKILHIIJIILIKLKJKKJKKJKMLKIJJHHJIHHJIIJKJJMKNKKKJJJKFHHHGGHHHHFHIGIGLJJLKNLNNNMNNNLKNMKMKKLLNKMOMMNMONNSSTUVZXYYXWWVUQROOOLLKECAA?@@>@?@@<>??BCEIJKMNKMKLLKJKJKKKLKJKKJLJJJKLJKIHJJLJGHKJIIIJKLJJJIJIKKJKJHIJLKIKKJKLKKKKJJIJJIIJHIGIJKJJKJMJKLIKJJHIIHHIFHHGGGHGHHGIIJLMMMNMNOMMMNLKLKJMMLMLOOOOPRPQQPQTTVTXWWZXWVVQSQRORPMJIGDCBABB@>@??=>?AEHIKLKLLKLKKJKLKLKKKJKIJJKJJIGIIKJKIJHJIJIIHJIIKJJJKHJLKLIJHKJKIJIKKKJKLKLLLKLIHKIHGHHHJIIJKIJKKJLJJJJIFFHGFHFHFIGGGHIHGIKJLKKLLMLMMNMMLLNMLKNMMOPRQRQRSRTUTSVUVWWXXUTSQQPROQNLKGGCDCCCC??A>?>@@BDJJLLMLLKMKLLJMLLKKLIKKKJIJILIJJKJIIJKIKJHHIHJJJIIKIKHKIKJJKKJJMJLKJJKJJIJKKKJJJIHKJKIIKHIKLKKMMJJJHJHHHHJHHHFEGFEFHHGHHIIKKKLMMNMMMNLMLLLKMMKNQQPRTSUSUVUUURTUVVWWTQPPPPPPMNMLHHHGGFFDC@?@>@?ACFILKMKLMMMKKMLLKMLLKJJLJIJIHJIJKKJIJIJJHHIKJIKJKJIJKKJJLKJKJMILLKKJLMMLNIKIKJLJJHIGJIJIIKIKJKLLJKJKLJKGGGGHIFFGFFGGGGHHIIIJKKLJKKKLMLKMJMMLMKNNPQPSSSUVUTSQRVQSTUTRSONNMMLMNLLJHKJLJJJGHDAB@AACBFHKLJKKKNKLILLLKLLKLJIKKJIKKJJJIILIIJIJIIKIHIJIIIJKJKJLLKJLJKLJMKJMKKJJIKKIJJIJIHIJIJIHJKIJLKKJJLJLHJIKHIGIFEGGFDDGEGEGGGHHJKLKLKMLKMLLMNLLKLMMNRRSRUTUSSRPOOPPSRRPPMMKIJLJNKJKKNOPQOPLJGBBBACCEHHJLLLLLMLKKKKJIJJKKKJIKJIKHJJKIKKJJIKIJKIKJJLJKKLIKKKJKKKKMKKLJKMLLLKJKKJKKHKJIJHKKIIJJKJLKIKJLJJJLJJKGHFHHGGHECHGFDFHHHGIHJLKKKKKLLLMMKLLKNMNNNQQRRTUTQNMLLMMMPPQLLJIIIIJJHKMPOSTVXRROHGDBCCDCHIILLMLLKKKKKLLILKKKKJJJLKIKGKLJIKIJKKKKJIJKJIKJILKIJJLIJKKLKKKKKJMLLLLJJKKKJHIHHJJIKJJKKHJJKIJMKLHHJIHJHFHIGGEEEEFEEEDHHFHIJJLJKJKMMKKKMINMJNNMOOPQSSSQNNMJKKKLKMNMLKIHFHHKHIKMRXXYWUTOKGDDDDEGFIOKMKKLLNKLKKKLJKJLJJLJKKJJKIKJLIHJHILIILIMJJJIJLKLLMLJKLLKLKKKKKLLJKLMLMJJKLILKLJIIKJJKILKJKKLMJJKIHJHIFFFFFFGDEEFDEFGEIGHIJKJJIKKKLLMLKLMLMNMPPQQSRRPPKJJHHHILLKLJKJJHIGIIKKPUW[[\YWSNHFEBECEGIKKLNMLKKLLLLJLLJLJLKJJKKKKKJJJJKLJJIIKIKKLKLIKJJIKLKJJKLKKJLLLLKJLKKKLMLKMLIKKLLIJLIKILJKKKKJKLKKKJIKJJIIGFFDGDDFDDFDFHFIHIIHKJIHKKKKMMJKLMMNNPQRSRQPPOLKKHHHJJIMLLKJJGHIIIJMOTZ]\\[WQLHGEDCBFIKKINLKLKLMLNLMJMLKLKKIJKLNKJIKJJLKJJIJIJIJLILJJLIKKKKKJKLLJMLKJMKMKLKKKLKKLLJKLKKKJJJIMKJLMMLMKMLKJLKKIJJJGGFGEEEEEFECFGHHHIGIKLKJLLNJLJLLMMMNONQQPPPONMJIIHJIIGGJLLMJIHIJEIJKOSX[\[[WTNJGGDDDEGJMLMKJLMJLMMKJMNLLLLJKLKKLKJJIHHJLLKILHKJJLJKKLKIIKILNKJKLNKMKKMLMKJLLKKKMLJJKKJLLKMMLLNKLKMKLLLMLKLJKKHHHHIGFHFEFEGFFFGGHGHJIJMJJKKJKIJLMKKMNMQQRSPPPMLKJHHIHGHIJKMMLIJHGHIIKORUWYZZVSPLGFDACCGHLKLKLKKLKMNKMMMLMLLMMLMKKJJKLKKKKJJKKJJIKKJKKJJJJLLLJLKLLKJLLLKKLLKKLILJJKLJLKLLKLMJMNMLNMLNNKMMLNKLKKJJIJHIIHFEFEFFFEGIGGHIJKIIJKJLLLMMMIJKMNOOSPNONNLKJKIJHGHLKKLNMLKKJGHIINMPTTUVSPOIIHEDDDHHHLLKKLLKLLKLJMKKLLKLMKJJLLJKLKLKKLKKLJJLJHKKLJKKLLJKKLKLMMKKLMMKMLMLNLJMMKLLJLJKLNLLMMNLLOMNOMNLMNKMJMJKIJHHHIFHFEGIGEGHGGIHJJKKIJJMMJKKIKLMLLNPQOPMMLKJJJJIIJKJLKLKLMKFFHHIKIILMOROOOLLKIDCEGHHIKLLMKLKKJLLJLJLKKKJKKLKJMKKJLLIJJJJKKIJIJJKIKIKLKKJLLJLLMJKMJMKLKMLKKMJMLKLNKMMMMNMLPOONPOOMOPNMNMMKLKJJKJHGIIGGGHHFGHFGIJHIHKKJKLLLLLMLMNLLLMMPNQMMLLKJJJJIMLKKNLLMKIGGEFFGHHIIJLMMNKLIHFCDGHJJKLMKMLKMLNKLLLJKLMKLLKMLJKJLJJKJIJKJKLKJLLKJJMKJKLMLLLLLLJKJJMLMKNMKLMKLLKMMMLNONPLNPNPMOPQOOQONNOPLMLJJJJIIGIHHHIHIHGHGGIGKJKJJLJNLLLKMKLKLKNNPONQLMLJJLMLJMMMMMPNMIHFGFECEHGEFGHHIJLLJHFEDEHKIMMKKNLLMLMMMLMMKLLIIKKJJLKLJKJKKKJKHIJKJKKJJJINJKJLLKLKKLLLMLJLKLLKLLMNJLONMMNMMMPQNPPPQOPONMRPNOPNONNLKKLKKGGKHIIHHHIHJKIKKLLIKLKKKLKMLLLLLNOMONLMLMKNNLKKLMNMOMONLJGEDEDDFFGFEFGHGIHKKGEGHHIKJMJMKLMMLMMKLJMJKNMJMKLKJKJJLKKKJLJKKIJLLJJKLJMKLJLLKKLLJLMLLLLKLLKLMMMMMMNKMLONOOPPPQPPQRQPORQPPQNQNOMMLMKKJHIHHJJIIIHIJIKJLJMLLLLMLKMJJLKNMLMPOLOMLNMOLLMLLOOOPOKKKHGGDDEFHEHGGHHFHIHGGHHGIIJIKMLLMNNKMJNMMKLKMLLJMJJMIJJLILKKJHJKKJJJLKHKJMIKLKLLMLLIMKLKMKKLKLJLLNNLNMMNLNMPPPPRPPQQSRRRRQPRQQNPOOMNLMLLKKLHIJJJIIJIHJJJKJJMMKMLMMLLKNLJLOONPNMOMLNMNMKKKNONPNNLKJIFHEFGGHHHGGIHHGHHHKIIIILJKJMLLMMLLLMNKKLKLLKKLLKJKLKLKHMKKJJIJKILKJKKKLLLLKJKMLLKLJMKLJJLLKMLLJMKMMNMMPPOQNPRQSTSSRPSQRQRRQOPPNOMNLLMJLMJKJJIIIIHILKLKINLJLMLLLLJKKMLLLMOONMMNLMNJKJJLNOQOONOMJIJHHFHHHKILLKLIKIJLLMKLLLLLKNKLKLLKMMKMMMKLKKLLKJKKKKJIKMKILKILKKJIMIILJKIKMINKLKKKMLLMKKLLMLMJLLLLMLNNOPQQPQQRRTSTSTSSSQQSRPOOQNOMMLLLLKJLKJILKKLKLJKKMMLJKLMKJKKKMNMNMMOOONNLNKLJIJIJMLOOQQOPNKLIJKJKNLLNKOMLMLMNNONLMNKLKNKNLLNLKLLLMMKKKKKKMLLLKKKKKJKKKILKJKMJKLJIIKLJKLLKLKKIMKJKMLLKMMLMNMNLONONNQPPPSSRTSSSRSSRRSQPQQSPOPNMOMNLLMKKKLLKKLKLLJLLKLLKMLLLMNLMLLLLNOOOMMOMLKJHEEGGKMORQRSSRPOMNOOONONONNNQPQRRSSQPONMLKMNLMMMKLMJMJLLLLKKJJLLKKJKKMKJJMJJKJKLKHLJJLKLLIKKKJMLLKMNJKIKKJLKKLLNKNMNQQPRSRRSTSUTUSUSTRSQRQOQOONNPMNMMNNLLLKKJKLKLLKMMMKLLLNMMMLKLMNNMNMONONMNKJHEDCEFJKMPPTSUUTSQQOQRRQRONQQTUUVVVVUSRPNMLLMJMLKKMLMLJLLLKIMKKKMKMLKJMLKKLIJLNKKLKKKJJKMKLJJMLLKILIKLKMKKMLLKKMLMNMPORORSTTUTTUUSVTRRTSRQQOPPNNNNNNLKNMMOMJLKMLKLKLLKJMLLNNLLLMLNLLLNKMONONMKIFEDCCCEHLNRUUVVVVVTUTRRRQRQPRSVWVYYYWWVRSNMNKMJMMLMLJMMLJLKLLLMLLKIKJKLLJJJKKJKLLLKKKJNIIMJKMKKMLNKLKLKKKLNKLJKKLMNOOOQPSTRTSUSVUVVSTTRSRQQQOOPQPOONLMMMLMKMKKMKLMNKLKKLLNLLMLNLLNMLLLMLNNLLLNKHFEBDBCFIKMQRUVVVYXWVVXSSPQTQRTUWYZZ\YZWUTQOKMMMLMKKKKMLKKMMLKKJLLLJJKKJKLKJKJJILKLLJLJKKLKKKLJLMMKKLLKKNKKLINMMNMMOMNPQQRRTUTSVUUTVVSUUSRSRQPOONOMNLOMNNLLKLLLMNLNLLKNLMLMMLLMLKMMLLIKMMLLMLKKIHEDBDECGHIMOSUUUYXWXXXWWTTRRRRSTXYY[Y[ZYWSQNLMLNLLMKKNKMJJLKLLKKJKJKJLLLKJKKJKJJJIKKLHJKKILKJKLKLKKJLKKKJKKJKKKLMMLNOOOQPTTSTTVTTTUTUUSTTSSQPPOPQMMOMMLMLLKKLNLLLLLMMNNMMMMLNLNNLKMNLKMLLMKLKJKIFFEDEFGFIMNOPSTVXXXYWYWUVTSQQOQSVX\\[[ZZWSSOMMLLLMMLKKJLLLLJMLKLKKJKKIJJLKLJIJLKKJIJJJIKLJJKJJLLLKKLJKMLJKMKLLLMNKMNOQOQRSUTTUUUVWVTUTTSTRPPQPNNPONNNMMMJKMMLNMMKLLLLMLMLMLMKKMLNKLKMOMMLLKKLLJKIDFEFGHIJMPRSSUVXYY[[[YWRRPPNOPQUWZ[Z\\XWTOMNMMMLJMLKKMKJKLLKLJKLMKLKJJLLIJKIMMKLLJLKJLKLLKKJJKKKKLMMLJKJKLMKMLLKLONOPQQRSUTSVTVUVUVTUSSQSRPNPNPMNNONLLMNLMLMMMMLILMJLMOJMLMKKKLLMMKLLKMMMMNMLOKIFEDFGILMQQSUUWWWZZ]\[YXVQPNNNNPQTYZY[W[URPMLNMKK