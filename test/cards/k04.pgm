P5
192 64
255
LLKLNMKKMMLNOMNLKJLHJLLKJIILKMMNNNNNNLLNQSUVTQOPOMJHHFGIILLJNLMOONLPOQQRSRSTTUVTUVVTRUSQSPQOONOLOMMKMMLJMMLMKMKMMKMLMMLMLLLLLLLLLLLJKLKMMMLNLLLMMNMNLLMNMMNOLNNMNNOMOQNNNNOPNMKNNMLNMMOOMNLNKNONMMKMLMJJJIIJIKMJKLLMNNOMMLLNPRQRPOPOLIJLQQSUTRQNMLKIGFGFKIKMMMLLNNOOPRQRSSSTSSUTUUVTSTSSOPPPONMLNMLLMLNMLLLKJMJLLMLKKMLIMLMLKLMJLLLNKOMMLLLMKMKKMLNLNLMMNNMONONMNNONMMOMNKMOKNONONMOPLLOMOMNLNNMJMLLOJIIFEFFHHHJKLMNNNOONPQRSUUTSPPMKIJKNQQTSPPPKIJGFHHHLKMMMLLLMMPNQPQRSTTSTUTSTTUUSQRRQQOPONMKMLLMLKLMKLLMJLMNMMLMNJMLLMJLNMMJLKJLMMMJLMLMJKMNLMLMNNMNLMNONOOMMNNPNNNMOMMPNNOMMMNMMNNONLMNMLMMMLJKMKJGDBBAEEFIJMNOMNNPOORTUWWTTPOMHGIJMQSRRQOMIHIFEFGIJKKMNLLNLMONPPQQRSRRRTURRTSQPRQQPOPMMNLJKKLLKKLKLNLLLNLLLLMLKKLLKKLKKLMJLLPKLLKMLKMKNLLOOMLNMMMNNMLMLNNOMPPMOONONPPOOMONONNMNLOMNMMNMMOOLLKKLJHEDAA@?BBFILJMMMLMPRQVWYVTROLJGFGJMOQSSONMHFDEEDGIJLMJLJLJMNNOPPQPRRRRURSQRRSPRQQONOMLMMKMKKKLJKKLMMLKNMMJLLKMMKMKMLLMLMMLMMKKMLLLKLKOLLKNKKLNLKMMPMPNMNOPNNNNMNMONMNNNOONNNOMMNMMMMNMLLNNLNMLMJHEB??>?ACGIKLKIJJMPRTVWWUTPNIHHFEFMNOPNMLHFFDCDEGGJKKMKNMKNKNMNQPQRRRTRSQRQQOPOOMPNLLJKLLLKLKKLMJKKMNLLMMLLNKNLLMLLMNMNLLKMJKLMONKLKMMLMKNLMMMMMNPNNNMMONMOMMNMNMNMPMMMONKNNLNOPOPNLLMONMNKLNJKKHEBA??ABEGHKKKLJJNQRUSUUTRNKIHEDDGKNNNMMJHGDAEDEDHHJKLMLMMLNLNMNOQPPPRRQRPNPPMNNNNJLKMKIJKHKKKMKKNKLLMLLLNMNMNMNNNMMLLMKNMMKNMMLJLLKMKMNMMKMMONMNMNONNNMOMNMOPOOPONMMNNPNNONMNNOOMNLNNOLMMKJLMMHHFD@B?CBHHJIIKHHHMNPSSUTSOLKFFDBECGJMMLKIHDEACCFGIIIKLLMLLMOLNMOOPPPQOOPQQOOQPOMMLMLKJKKIIKIMKKKMLNKKNLMNONNNNMMNNNLLKNMMMMJKLLMKLLMLMMLLNOLLLMMOMMLMONNNOMONNOOONNONMNNONONNNOMOMMLOMKOLLJMLLKJJHFADBFFGGJKKJIGKMNPRQSQQLJHCCA@@CGILLMLIHDB@CCCDFHKJLKKLLNLNNMNNPMOPQPPPONOMLNLKKIKHKJKHJJHJJJJLNKMLLLLLNONMOMNMMMMNKMMKMMLLKLLMLLLMLMMLKLNNLLOMLNMOONNNQMLOLONONMOPLOOLMMNNNMMNLMLLNLMLLLKMLLKMHGFCCEFGGIIIIHGHKLMPPPMLLHCC@@@@CGIKNMNIHD@??ABEHGKLNLKMLMMMNMMNMNNOPONNMMMKLLKKJJIJIHIHJJJILKKLKMMLNMLLMMNONNNNNMNLNNOMLNKMMMLLLMLMKMLLKLMKLNOMMPNOMLNMLNOMOMONNLOPONOLOONONNNNMNOMNLNNMLMNKKMLJIGGFHHEGFHIGFFHHLKMLMLJJECE@??@CHHLKMLLGDA@?@BBFFIKKLLKNKNNLMOKMNNONMNMLMLLKJIKHIGHLIHIIJKIJJKKLKMLLMNLNNPNNPOPOMMNMNMMLLLLMLLKLKNLLLMLOMLMLNLMNMLLNOMOONONOPMMMNNRONMNNNNNMNLNMONMMMKNNNMLMLKKLKIJFFIHHHGJGGEEHIJJJLIHFEBBBAABCFHJMMJKKFBCBABDCGJJJJLKLNLMLOLMNLONMLLMLLLKKJKIHIHIHJJGJLIJIIKJKKMLLMKONPNOPOOPONMNNMNLKLMNKLMMMLLMKMLLKKLNNLMNLLNNMMNMNNOMPMNNOOMLNMPMNMNOOLNOMMMMLNKMMMMMLLKLMKMJHIGGFIGGHDFFFGHHFFEEDDEBDC@DBFKKMLKJIEECA@B?BDJJJLJLLLLNMMMMLNMKMMLMMLJIGJIHGHFGHIHIHIIJHJJKNMLMMNLONMQQNQPMPOMOLNMKNKMNMLLKNLMLMNMLLMLKNNOMMLLMMMNNMNOONQMLOMONNNOONNMONONOONLNNMMMLLKJKMMMJMKLIHHGFIJKGGGDGEGGEDDCECEEFEDEFIJKLLJJIFECE@A?CDHJLMLMLMNMLMMMMMLNKLKKJIMKJHHHFGHHGHGGGHJHJIKLLKNMMNOOLPPPPOPQNNNMMMLMLLMLJMLLNLLKKLLLMNONNMMLMLPMNNONONPKMMNONNNMNLNNNMNMMMMNKKMMMLLLMMMKLJMMLMKLLMJKJJKKIHGEEDCCACAACEFEDDFFIJJIKIIGIFEDCA@ADEGJLMKLMNJNNMLLMLLLMMKLJHJJHHHHGHIHGHGHHGJHHIJJJJNLKNOOOOPPOQOOPMONNONLNKKKMLLMLLLMKLKMNOMNLMMKLNNOONMNMNMMMLOMNMOPNMNOLNLOMLNNOKNMMNLMKNLLLMLMNLMONNMLMMKKNKJHGEBB@>>@@DDGFGFJIIKIJHIFGGGDDA@ACGIJKMMLOLLKNMKNLMKKLMLLJJJHHHGGGHFFGGIFHGIHJKKJIKMLLOMNNNPRPQPQQOQPNMNLMMKMLLKKLMJLKKMKMLLLNMNMNMNMONNMPLNMMMNONNLLMMNMMLNOMNMLMMNMOMNLLMMKLLMLLNLOQNOMMLMNOMLIFB@?==??BEFGHHHHJIHHGGFFGEFFEDEDEHIJKJJLLMLMMMLMLKKLMKKLJIIKIHHFHHFFEHHGHJHGJIKKJJJLMNMOQORPQQPQPPONPONNOKMKMMMKNLMLKLOMNOLMLKMLKMNLMNNNKMNONNMNNLNMNNMLNLNKMLMMLNMMMMLMKMJLILNMMOOPRRQOPPNQPNLIGD>=;;=>BCFHGFJIIIIJFEEEEGFGGGGFGGILLMJJKLMLLMKLKLMLLLLJKIHIHIFHHGFGHGHHIIGHJIJKKJLMLMMMPQQROQRPQOONONNKMLNJLOLLKLLKLOKMKKNMMNLMMLLLMLMLMMMONMNMNLKLMMKMKMMMLONOKNMKJLMMNLLLMMMMOOQRSRRNPNNPPNPKGB?;;9:>ADHIHIHKKIIJGFFDGHGHHGIGHHIKLMLMMOMLKMMLNNMKJKJKKLJIHHGGGGHHGFGHHGGFGGJIILLKMKMNOOOQQRQSQQOONLOMNNNLNMMLLKLLKNMMMMLLLOLLLLMMMMNNNMNMNNMNNKLMNLNMMNLMMMLLLMKLMNKLLNMMILMNQRSSTSPQONPPQQOJFE@<;:;@EDIIJKLMKLLIFGGEFJHIGHFIGHIKKKKLLLOLNMMLKKKMKJKKIJKIFIHFGGFFIFFGGHHHFIIJHIKKLMNNPQPQROPRPPQNNMLNMMMLLMMLNMLNLMMMLLMNMMMMMKKONNNNLMLNNNMLOMOLMNPNLKKNMMLMMMKLKKMLNLKMKLMOQRVUTSQROOOOOPMMHC@<=<>>BHHLLONKNMJIGGHGHJIHGHHIGIKJMLMMNKMOKKNMKKLLLKJKKJKIHJFIHHGGGIGFGHFHGFHHIIKLNNMOQRORTTPQQPPPNONMLOMMKLKMMMJMMMMMMNMNLKNMKMMLMMLMKOLLLMNNOKLMLMLKMNMKMLNMMNMMMKKMLJLLNLNNRSVUTROMMMMLMOPNJGEAA??BDHLNNLRMMNLLKHFHGIFHGEFGFKKLKLLKMLOKKLJJJMLLKMLKKJHHIJIHHIIHHFEFFFIGFJGGLHLKMLLQPROQQPOQQOPPNOOMLMKNMLLKNKLMKLLLMMMLMMKMLLMMNMMLMLLLLNNMNMNLKMMMMMNMLMMKLLMLLLLMKLMJKKNPQTUUSQOLJJIKLNNMLHGFBBCDFIMONOPNNOKLKIGKHHIEGEFDEHJKMKLKMKMKMMKJJIJKJJJLKLIJIJIGIGHGGHGFFFIIHHIIJKLJLNMOOPQQOSQSPOPNOOMNMMMMNNMMLLMLMNNMLMKLKOMLLMKMMNMLKMNMKMMMMNNMMNMMLMLNKLKLLMLLMLLKLKKKNMMPQQRRPONKJHGIJIJLMJIHGEHGLKONQOQOONKKKHJHGFHGFDBDEGHMKLLMJLLKKLMMKLMLKJKMHKJJIJJIGIIHGHHHEHGHGHHHJJJLKNONOPQPSPQSQONOOPMMMLLNLMLKLMLKKLLLMMMNKKKMLNNMLMMNMMMMMMNNOLMLMKLOLLLKMOKOKLLLLMLLNNLKKMMNONONNNKKIGFJHJLJKLMKJKKKMOPPRTQPPMLLLJIGGFGECCAADFHKJLLKMLLLMLJMMLMKLKJKKLKJKIIIIJIHIHHIGGGGHGIJHHKKNMOOROPQQQPSPONOOOMNKLMLLJNLLKLKMMLLMLLMMMMLLNMMNLMLLMMNMOONMMLLMNKJJMLLKMLNIJKNMMJMLMKLLLMKMNNNLLIHGFEFFGHJKKMKLMMNRQQSSTTUOPMMIHHGGHGDCABBEFHJKLLLLKLLKLMLKKJIIILJKJJIIKJKKIHHHFHGFEGFIIIIIKJJKNOPOPQQRRSQROOPONLMKLLMNMLLNMLMNMLLKKMMMLMNLNLMMLNLLNNLNKLLMMLLNKMMLLLKMMKKMMMLKMMLMMLNLNMLNMLMJLIHFGEBEGEHHLKKLKMNQSVVVWWVTQLJHGFFFFGGDA@AEGJIMLMLKKJNKLJLJJJJJLKLKKJLJJJKJJIGGGFHGHHGGFHGKKLLLMPPPQQQPSRRPPPPOOLONLNLLNLKLMNLMMJLOOMMMMMKKKLNMNKNLNMLLMLLLMKKKLLLJJJLMMMJLMKMKMLJLLLLLKLLLKJLKHHGGCCACDDGIJIJJIKOOSVXYYZWUQNKHGFDFHFHDEADEGJLLKLKLLMKKKLJKKILIKLJLKJKIKKKJJIIJGHFIHHHGHHIIJKMLNNNNORORQPQRQQONMMOMMMLLLLMOMMLMNLMMMNNNLMMMMNMMNLMLLKMMKMMKLLKKLMMJKMLLKLNLLLKJLLMLMMKLLJMMJJJJIGHFD@A@A@CEFGGGHIJNRUZW[YWSPLHGFEDFFFHGDDCGIJKLMKLMLJLKLKKJKJKJIKIJMLKLKKLKIKIIIGHFHGIGIGIIHHKLLKNOQQPRQPRPPNONPONMNLMLLLMLLLLKLMMMMMLNMLMKMNLNOLMNMLMMMMMKLKKMLMKJLKKMJMLJLJKLLMKLLLLKLLMKKIJIHIGFDBB@B@BBEEGFFEILQUWYXYWTPLHGEEFFHGHGGHHFIKJNONNMLLJJKKKKKKKHKIJLKKKJJKLKKHKIHHIIGGGHIIHIKLLMMONNNQRQPRRPQOONOMNLMLKLLKMMNMLLLLNKNLLMLLMMKMKMMKNMNLLLLNMJLKLMLLILKMJLKNMNKKLJLMLMLJKMLLKKJKJHHHIIEA@>A?BBCEDDEEFKNTTWZWWRPLGGEECFEHIGGHGHILMKMJLJLMMJMJJIIKJIHGKJKLLLKKIJJKIHHGGHIHHFGIGFJIILMMNMOQPPQPSPOPNNONLLLMLMJNMLNMLMOLKMOMMLMMKMMMMMLNMLLLKNKMNLLKJNLLJLLJKJKLLLLJLKKKLLKJMLMLKJLJJKKIJGEA@@?A@@@CBEDDFJNQRWUWSROLHGDCCFHIJIJIJJJLJKMKKMJLJJLKJKIHIIJLKLMKMKLMLKIIKJJIIHIGGHJHJHJJJMLKMOOPOOQPOQQQNLMLMNNMLJKMMMLLLMLKKLLNLMLMMOLNMNKLMLLNLLNLLKMKJLIKKJLJJLLKMMKLJLKJKKMKKKKJJJKKKJKKIIBB>?A@@?A@BBCBDHJNQRTSQONMKHGFFFHIJHHGIJLKLKKKMIJKLLKIJIHJGJIJJJIJJKLLJLJJKJIKHHHHIGHGGHIIJLLJMOMNNOPPOQNQNNNNLLMMOMMMLJNLLNMLLMNMNMNKMMMMMMMKNLMMMMLKKKLLLLJLKMLMMMKKLKKKLIKKLJKKLNMMMKKKLKLKKKGDA??@@ABAAC@DCGILNLQMMNLLIGGEFCGGJIJIHIKLLLLMJMJJJKKKIIJKIIHIKIIKIKNKLKLJJIKHIIHIFIFHHIGIILKKJNONPNOOPPONOMNMMLLLKLLNLLONMNNMLOOMMLOLMLMMNLLLMLLMMLLLMLKKJMJKJIKJKLJLJLMKLLKKKLLNLJKLKLLMMOLNJIEDB@AAC@@AAACCDEGKLOMKNLJIHFFEEFHHIJGIIHJJLLKMLLLLJLKJIIIIJIHGJJKKJLMKKMILJLIGHJHJHFHFIGGGHHIJMLOMMONNOMLNONLMLJKLMMMNKLLKLKNLMMLLNLOMMOMMLMLMNLMMKMLKLKJIKJMLLLKLJJKKKJLKMIMLKLNKLKLOKKKLLMOMLJGEBCCBBC>@@ABCCFHHMMMJKKMJHFEEDFFHIHJIGGIKKMLLLKKJKJHIIJIKHKJKJIMKKJLKKKKJKIKIHHHGGHHHGGFIGHKIKJMMMLNNOLMOONMMNMMKLLNKMOKLLMNKMMLMMNMMMNMNOKNLMNJLNLLMLLKMLLKMLKKKKKKLIKKMKLKKMLLLMMLLMLKMNLNMKJHEECDED@@@AACBCFGHJLLMKIKFFDDFEEFHGIGIIJILMLKNLLKIIJKKKIIJHIJJIKILKKKKIKKJIJIJHIIFGHGFHHGGGIIIJKKKJMMNOMOMMMOOMNMLLKLMMLLMOMKMLLMNNKLLLLNOLNNMNKLMLLLLKMKLLKLLKLJKKKKJKLKLLKJLLLLLLLNJLKIJKJOMMJJGGFEDCA@?>AABCFGIKLLMKKHFFFECEEGJIJHJKJJLNLLLKJLKJKJJHIIJIHIJIJJKKMLKKMKJJJHHIKHGHIHFGEHGHHHIIIILKKLKKMLMMMMKMKMLNMLKKLLMMMLLMLMLNMMMMLKLLMMNLMKLLLLLJJJMLKLMLMLLKIKKKJKKKLMKMJLMLLMLLLJIHIJKKLKIIFGFBB@@>?ACEEEHJKNMLIFEFEBDEGIJJLMKMLNLMLNMKLJKJKKLHIIIHHHIIJIKLJMLMIJLJKHJIHGHEGIHFEHGFHGIHHJJLKLKLMMNLMKMNLMMMLKMMNLNMMMKLLMLMNKMNMLKLLLLMNMMNLMMKLKKNJLLKLKKJKMJLMKKMKLMKJKJJKKLKKIIGHIJKKIJHJHFBB@?BABBEDEHILMMMGEEDABCDFIJNOOPNQOLLIKLLLLKKLIJJJIHIJHIKIIKJKKKJJJKHJJHGHEHGGHGEEFDFGFFGGIIJIJKLKKKNKMMNLLMMNMKNNMMMNMMLMMMMNLNNNLNLKNMNNLMMLLKILKKLJJLLMKIKIKKKMKKLLKJKKLJLKKLKJGGHHHHKLLMJIJGFCBBBC@BDEGHIIMMKIDCAAAAEHILOQRSSQQONMMJKLJKKKJJHJJJHJIJJJIJJKNKJIJJJLIHIHHIIGEFFFFEFFGEGHIIKKJKJKKKNKNKLKLMMKMLNMJMJLMONNLKMMNMNMLLMNMLMMMLKMMMLLKKLLKLJLLLKKLJKLLLKLLKLLLLMKMJKJIHHGGIJLLNLNIJGEEDDDBBDEFGIJLLIHDA?AAACFKMOSTSUTQNMKLLKLJKJIJJJHIJJJGHIJIKJJJLKIJMHKJHIGHGHGFFFDEEEFEGFHFHHHKIHJLKKKMKLMLLLMLMKMKMMMNMLNKNNLMNNNNMMLNKMLMLMJMMLKKMLKLLKLMJMKJJKKKKJLLKKLIJKMKLKIHFGFGIIMKMNMLIHHEEEBCBCDGHJJKJIIEABA@ABFHNPSTUTSQNJMKKLLNLKMKJJMIJKIJKKIJJMLKLKJKMLIJJGJHFJGEFFEDEGDEFEHEHIHKIIKLKLJMLJJLLLNKKKNLLMLMNMNMMMNMMMMMLMLLNLLLNKMLNKMLLLMLKKLIJKIKLLJKLJLLLIKMLLKLKKKHHHHHIJKOLMMLKIHFFCEADDDGIHJJJHEFBCBBCFGKLRRRWUSRNNMKKMMJKLLKIIIIJIJKJIJKJJLKKKJLLLKJJIHHHIIEHFFFDFFFGGEFEIHIGJMJLKMLKKMLKMOLLKLMNMMMMNMNLKKMMLNNMNNNLMMMLLLKLNMLMMLLLMJLMKLLJMKLKLLLKLLLNKMMLMJKIIJHJLMHLMMNMLKHECDBCBEGILKJHGFCDADADEHMOQTTUTSQNNMKLMKKKILKKLKIJJKJKLKLKKLLMMLKKIKIGIJHIHGFFFEFGFEEFFGFHHIHIIIILKJLNNKLMMLLLMMMKMMMNONLMNNNMNNMMLLMLLLONMLOLNLMMNKLKKMKMILJKKKLKKJKKKMLKKMKLKJMJKKLMKKMLMNMMLLJEGDBCDEGJKKJHGFDCBCCDGJMPRRTSTRPMNLMLMKLJJKLKLKKKJLKJKMKNMKLMKLJJILJHKIHGIHGGFDFFFDEEGGFFJGIIIKIJMKMLKMKLLMMLNMNMLLLMKMMNLNLONLMLMLMLKMNLOLNNLKKKMKMLNMKLMLKLLKKLMKJMKLKOMLLMLLLLLNONNNLNONOPOMJGEDEDEFJJLKKHGFCDDADFILMORSSTVTPOMMLKNMINMLKJKILKKKLMKLLLNLLLNNLMLKLKJLIIIHHFHFIDGFEGHGGEHHGJIKLJKMKLLKMMLLOKMMLNNLNJOMNMLLMNNNMKMNMMLLLLKLMMLLMMMJLNKLKKKLNMLKJKMMKLKMLMMLKMMNOQOQRPQQQQRQRSROLIGGGGGKJJJHIGGFFGFDFIILMPPTSUURPOLNLMKLKLMMKJLJMLLKKMKLMMMNONNLLMKKKLILIJHIIJGIFFFCFGHGFGGJGHIILLIKLKMKLOMKKJMMLNLLMMLMLNLMMONLMOMNMNLLKOLMLKLLLNMMLJKKLLLLKKLMLLLJMLKLKMLKLMMORPQTQVVSSRUUUUSPKLHHGIJKKJJJJHKIFIIGHJJKMNORSURQPOMNLLMKMLKLKKMLMMNLLMMLNNMNNPPMMMLMKMLLJIGKKFHFGHGFGFFHGGGHKHIJKKKLLLLLLKMLLLNLLLLKLMMNNOLMNMMLMONMKMNOLLLMMMMLNMLNLNKNLMLKLMLKLKMLMNKMLLNMKOOPSSSUUWUYXVWWVVSROLKJJLMLKKLJIJKJJHJLKKLMNMPQSTTOPOMMLLKLLKLNKLMLMKMMNMLNOMNONPONMNMLLMJJLKIJIJHHHIHGGGFFGJGHIIJJKKKJLMKMKLMNMLLLMLMMKMJOMMMNOKMMNONLMOOMLMOMLMLKNMLLMONLMLMNLKLNMMMMLLLLNMKMMNPQSSWWVUVVVZXXXXURONMNLNMLLHHIIKKLMMLLMLKNMNOTSRTTPNMMLJMMNKLMMMLMNLNNNOOOONOOPPSOOONNNLKKMLKIKJIHHJIFHGHGHGHIIIILKIJLILKLMKLLMMKLMMKNLNMMMMMMMNNMNMMNMMLMMMONMNNNMMMMLNLMLKLNMLMLKMMLJJKKOLNLLLNOQRSVUVUVYYWWVVSQOMNNONLKJGGGIJKNOMPMLNLNOPNQSUUQPMNLMNMLLMNNLLNMMOONPNPPOPQOQOOPQONNONMNNMLMLJIIJKJGHHHIHIHJHLMIKKJLJMLKIMMLMLLMKLNKMMLMOLKLONNMNMPMMMMMMMMMLNMOLMKMNMLMLKMMMLLMMLKLLMLLMLKMNNMOQOPSSSSTWUUUURRQOLMOMNOMJHFFGIKNOQOPNOOOORRTSUSPPMNLLMLJMNLMNOLNNNONPPNOPRPQPPROQPPPMONMOLLLKJJKHJIKJIIIGIIKJKKKLJLMLLNNLLLNLLNMMLJKKMKLNMLNNMLNMLMNMMNPMNLNOMMNLLPOMMLONLMNMMNMLMKMKLNLKJKKNMMONOPOQQTSSSSRSPQOMLMLLNLKGFDFFLKMOQQPQPOPPSSTUUOPPOLMMLLLKLMOLNPNNNOOQQQRQQQQQRPQPQPOONOMNONLLKKKJKIJIJIIIJJKKKLMLLKKKKLLNKMLJLLLMMLMLKMMMMMNLNNOMMMOLLNMMMNMMNMNKLNKNMNMKNMMMNOLLLLLKLMNMNMLLKMNMNOQPOPQPQOONPLKIIIJKMLJJFGGIKMORQRRPRPOQRQQSPOPNLLLLKNLLMLNNLPOPNPQRPRRRSTSPQQQQPSPPPOONMLMLNKJKHLJJJJJIKJKJLKKMMLLLLLMMKMOLMJOMMMMLNLNKLMMMMNMMNNMMMMMNMNNMLONNLNMMMMMMMLMMNLNMNMLLLMLMLJNMKLNPRPRRPOSOMNMKKGDEFGHJIKKJJHHKNOQRSTSRQPQPQNPNONNNJLLLLLNMNNMMNNNPQPRRRRSPUSSRUSQQQQPPROOOMNLMNKMKLLKKIKKJLJJMJKLKKLKLLJLLMMLLLLLLKNMMLLOMLMMNMNLLNNLNNNMLNMONMNMNONOMMONMMNLKNLMMLLLMLLNMLKLKMMMPQQSSQROOMKJHFDCB@ADEHIILMKMOOOSTUTRRQOMMMMLLJKLNKLLMKKMNMMONPPOOPRRTRSTTSRTRTRTRQSPOPOPONMLNLLJMMLIJJJNKKLLNLKLKLMNLMMLKMLLLMMKLMLLMMOLLMMMMLKLMKMNMMNNMONNLNOOPOMNMMMMMONNMNMMJKMKLNMOLLKIMOOOTVUUVSRLKJHGCBAB>??@ACFJJMNOQQTSUUTSTNMKLJJIGIIJLKLMKKOLMMLNOPMQROPRTRSUSUSRTSTRTSSPQOOPPNMMONNKLMMLKLJKKMKKKLMLKKMMMLLJLMKKMMMKLLLLNMMMNOLNLMLNNMNNMNNMNOPPMMMMNNNMOOOMPMMNOMLMNNNMNNLMMKKMMLNQRVVXWVTOLFCBB?B?=??>?BDHLNNQQSVUVURRPOMMKJGGHFGHKKJMMNMNKMMNPPRRQPRSTUVVUTTTSTRRRRRQQQPONOLNMOMOLKMLMMLLKMLLLNMKLMLOMMKLNLKKOMMLLKMLMMKKMMLLMOMMOOMNMMNNMNOONNOOMNNOMMOPNNMOMMMNLLNLMLMNLKLMLLOPTUWWYVTNJEBA@A>?>>>=>@EGLPQRRSTUUUSROQOKJJFHEEFGJKLKMLMLKLMNNQPOQSSUSVSVVUUVUTTRQSRQPLPMNNMONLLLLMKJKMLLLMLKLLKLMNNNNLMKKKMLMMLMKLNJMNLMMLMLOOMMLMNMONONNNNPMPOMOMNPOMMPNLNMNMNOMMMNMMLLLLLMMLNQTVUYXXSNKDCA?AA@A???=?DFKMPQSSUVVTRQPMMLLKGFGFGGKKLKNLLMLONPOOQSRQRTVUVTVTUUURSTSSRPQONOPNPPMPNKLLNLLLMLLKNMLMMNNLMKMMLMMLMMMMJKNKMLMMMLNLLLNMMNOLMMMPNNONNNNOLMNMONMNNNNNLOLMNMMMONNLMMKLKMLNOPSTWWVVSLHDB@@CBBC@@>>?CCJMQRTSTSUTSSQMNLNKKHEEGFJJKLMLMMOOONOPPRSUSTTUUUVUVVTTRTRSQQRNOPOPMNMLLMLLMLNJLMJMLLLNLNLLLMLMMKLMMMKKLMMKNMKMLMLMMMMLNONLMOLLNMNMNNONOPNNOMNPPOONLNMMMMOMONMNMMMLMLLMONPSTVVTQMHGCCECEFECCC@ACFKPQQQQQRSSURRPONLMJGHFIGILJKLLMLONONOOORSUTTTUTVUUUUUTSSTRQPOONOOOMNOLNMLNNLJMLLLMMLKLJKLMLKNMNJLMLLMKOOLNMKKLLMNLMMLNLNMMLONOMMOMLNOONMONNNLMNMONMMNONNNNOLNNMMLMLLKLNPPPQRRQOLIGFHHFHGGFEFFGGIKNOQONOPQSUTTPPMLNLJGHHIJJLKLLNMNMOMPPPQTSTVUUWTTVWTUTSSRQQQQNNMNMLMMMLMMKJJMKMLJLLKLNMLKLLLMLLMMJLLKMLLLLMJLLLKLMNNMNLNNONNMNNNMOOONNNOMPPNMNOMONPNMNMMLMNLNMLM