P5
192 64
255
LKNKNKMLKKJKKKMKKLKJKKLJJLKLLJJKKJMJKKJILJJKKJLLKLLKLKLJKKLJKKLLMMNMMPRSWWYY[X[ZZZZZYXUVTRQNNQMNMLLLJHKKLLKLJLKLKKILJKJKLLKNLKMJLLLLKNMKLKLKMHJIIHJHIKJLMMPQRUUSVTTUSSSRRQRQQQQPRSRSRRQPPNOMMOLNJMLLKLLLLMLJIKKKIKKMKJJKKKJLKKJJJKKJKMIKKLLLLKIILKKKKKLJKKJKLLILJMKLOOSTTWZXZZYZYZ[ZXWWVSROMOLLKKKLLJJJLJLLMMMKJKKJHIIIIJJKLKKMMKMMMNNMNMKLJJKKILHJIJJKLMOQSRTWUUTTTSTURSPPPPOROTRSSTRRQQPONNPNKOMLKLKLLLLLLILKKLJJIKLLJJJIKKJJIJKLKKLJMLLJMKJLLKLLKKKILKKLMMLKKKLJMOPSQUXXZY[WY\[XYZYVVQQNMKLJKKJKKKJIKJKJLLLMJKIIFGGIIJKIKLLMLMJKKMLJLLKKJIJKJJHIJJKJNNPPRRSTTXUUTTTSPQOQQQPOORQSQQQQOOPONNNNLLKJKLMLMMLKLKKLMKKJIHJJKJJKKKKKKJIKJJKMKKJLKJJJILJJLKKIKLILLKJKKLLLMMORRUWWYWVWZYYYWXXWUQPNLKIJHHJILLLKIKMMLMNLKJHHFFGFHIJKJKKJJLMKLLLMLLLKKKIKIJIHKLILNLPQQSTSSUSUTUTTRPQQPOQQQQRQQQPQPOPMOOMMOLLKNKLLLJLKKLLKJKKJLJKJKJKKJIJJKJJKIJJLJJKLJKJKILJJJKJJLLIJLJKJLKLLNMOPSTUVXXWWWXVVWVVTRPNMLFHGGIKIKKMKIJILKMLOLKJGGFEHGIJKJJLNLMOLKJKKLLMKJLIJIGIHJIKJLONPRRSTUUTUSSQTRPPOOPQOSQPOQPOOONMMMLNMLKLLLMMMKKLMLKKKKIJKJKKJKJJKKIJKJKILLKJIKJJIHLIJIKLIJJKJJIHJLJKHKLKMLMNQRRUXTYVVVUWVWTUSROOJJIIHGIIILLJLLKKMKLMLLKJJIGIGIHKJKKKJNMLMNKMKMKMLKKIJHIJHIIJLLLMMPQPPRSRVSRURQQQQPPPQQPOQSPQPMNNMMNMKMLILLMKLKJLKILJIKJKJIJKJIIJLKJJHKIKJIJMIIIJIIKKKJKKJLJJIKJKLKJKJKKKMLMOPPQQUTVSTSSRRSSQPPNKJGKGFHIKKLKMJJKJKLLLMMLLKJGJKHIJJLKJLLKNMNLKLLMHJJHJJJJJJHKKLKLLNONPPQSSSSTTRRQPRQQPQOPQOOONONPOMLLLJLLLKKKILJKKKJKNKJJKJIILJKHJIKIKJJKJJIHJHJKJIJIIJJIJILKKJJJIKKJJJLMLLLMLNPQSRSRRRQROPQQOMMKHFFFFGEHKLKNNNLKMLMNKMOMLJLMMLMKLLLMKLLMNKKMKKKLJKKKKKIKIIJHIJLLLOMPORQPQRTTRRSOTRQPQPPQONPQNOMMOMLKNMMMKMLJKJLJLJLLLKJKJKIKJIJIKIIJJKIJKIKLIJLIIKJJIIKJHKLJJHIJJJJKIMIMMLLLNOMOQORPPPPMNMLLLKJIHEFCEDGGJKLMLOKKLLKMMMMMNOPPNMMMNLLKKKMJLKLLKKJLJJJJJHJHIIIIIIKJLKNMNPPQRRQSRRSQQRSSOOOOOPNOOOMNOKMLLMLMMLLLLJMLLJJLLKLJIJIILKLJIKIJJIJJIJJLJJJJJIJJIHLKIKJIJHIJKKIGKKJLMMJMKMMNNPLOKNLLKIKIIGHGECCDCDFGJLOPMNOMMJKMMNOQPQRPQQONNMMMLMLMLKLLMKMLJJJKLJHHKIKHIIKKKLNLNNQQNPPQSSRSRQQOPQQPPROQONMMNNKNKLMMMJLLJLJKLIKMJKILIJJJHJKJJHHIIJJIJKHJJJKJIJJJKHJIJKJKJKJJJKKJJLKIKJKKMKNOLLKMKKIJGGEHEFDEEBDBDDGHILOPOOONLKLNMPPQTSSTRRRRPNMMMLJKNKLMLLJKMKJJHIHIIJJHJJJLKNKMLMOPQPOPRQQRQRQQQQOONPNNQLMNMJKLLLLNILLJKKLKKLLJMIIIIHKKMJKKJJJJJJKJJJMJKJJKIIHJHIJJLHJKJIJIKKJJJMIKJKKJJLKMMLLLJJGIFCGEDBCCABCDCDGIJMOQPONOLLKMLOPRTUUTURQQOONMLLLMLMLJLJKLLLKJKKJLJJKJLKJLLMLMMLPNOQPPQQQQQPQQPQPQNNNOPOLMMMLOLMKMJLJLMMLJKKMIIJKKKKKJHHIJKIIJHJHIJJIJJIIJIIIJHKJIJIHJIIIHJJIIJJIJKLLLLLLJLJJJIHFFECCCDEBCCCCEEGGJLNNOPRPKLLMJMORTUVWVTTQSPNNMLLLLLMMJKLMJKJLLGIKJJKMIKKLKKMLMMMMMNPOPPSRPRQRSRPPQNNONNMLLMLNLMLLJMMKKMJKLKMKIKJKHJHIIJIKIIHIJJIIJIHJJIIIKIIHIIIIIHGHJLKIJJMIKILKKKJLKJJKJKMKHIGHDEDABCBECBEDFEGIJKMNNNONKLKLNPQRRTYWVTSSRPONLMNLKMLLJMKKJKJLJIJKJJLLMNKLLMLMLNMMOKNMOOPPSPPROOROPQNMNNMMNMNNLKLLLKIJLMNKKJLJLLKIIKKJKJLIIGHHJJJIIJJIGKGGJJGJHHHJJJIHJLJKIKJIHIJJJJLJJIJKILJJJJIFDECCDCCCEDBGFGGGJLLMLNNNJKLMMNPPRUWVVWUTQPNMNMLKLMILKMMJKMILJLKLKKLLLLKNKKMLNLMLOOOOOPPNQOQQQOPPNNPNMMMNMMNMLMMMKJKKLKLJLLKKKJKLIKJKKIKGJHJJJIJJILKJLIKIIKJILIJHIHIIIIIHHJJJJJILKLMKMJMLLLKKKIKHEDBDDCEEDEGHGGGIJJKLLLJIIKLJLMPRTWUVVUSSQPMMKLKKJMLLKMKNMNLLMMKNLLLNLLMNMMMNLLJMMNNOMONQLPQNOQOONPNNOOOMNLNLLLOMLKLKMKLKJKLJKKKJIIKKLIJJJJIIJKIIIJFIIGIHJIIIIIIIJHJIIKIKIIJIIIKIIKKJJLKMNMMMMKJHFFFDEFDEEEHGJFHHGIIHIHIIKLJJKNOSRTUUUTSQOOMMNLKJMLLLMLJLKLKKNKMMNONOOONNNMMNMMLMLMMMNMMONPOOPQQPPNPONOMNNONLKLMLLKKJLLJKLIJKKKKJKJILIIJIIIJLHIIFIIHJJJHJIIIHJIJIIGHJHJJIKJGIJLIKKMJJJLLNOMONMLIKGGGFFHGGGJFHIGEGGHGGGGHHHJIJKMPPSTTTTUTRQOMLMLLJKMLKLKKMJKLJKMLPMOMPORPOPPNNOMLMKLOMNMOMNOMOOOPOONONOPNNNMLMLNLNKLKLKJKMJKJKHJJHIJJGKILIIIIIJHHIJJIKJIIKKHHHKJHIGJHIIKJJJJJJLJJJJLNLLLMNOOONMMNJHJHGFFEHGHIJHGFEBDDCECEHIHHJJLMPSSTUSQRRPONMLKMLMKKLMKJKMKKKMLMLMONONPPPONPLNNLMLLJLMMMNLONMMOOQNPOPNPNNOPLMMLMLKLLLJJMJJLLLIILGKIKIJKJIHIHIHIHIIJIIHJIHJIIIHJHIIKJJHIJJIIKIIHLJJLLKLMPOPPQPPNMJJIHIIGFGJGHIHHHEEDDDDEEFIIHKJLOOQSSUSSQQNNMMMKKMLMMKLJLMKLKLMKNONONRQRQQPPPPNOMLLLMMOKKMMLLMLNONPNONMNNOPONOLPKLLMJLMLLJJKJJJLIIIIKIJJKJHJIIIJIJJIIIHIIJHIIGIJJHIHIIHJJIILIIIJLJKJLLNMMOOOPOOONLKIJHIGIIGHGIJHGDCDA@CBDGGHIJIKNPQRRTQQQOQMLLMMKLKLLJLKKLMKLKLLKMONPPPQQPOOPPONOLMNLMKMKMKKMMLLNMNNOOOPLONMMNMMMMKLKKMJLJLJJIKLJKIIGJIJJHHIIHKIHIHIJJIJJJHJHIIIJHIHIJIJIIIIIKIJMJMJKKLNKPNPOOMMNNLIJIIGGHIGFHGFGFBBBAFDFEHIIILLMPQQRSRRQROPLMLKLLLLMJKJJIKLKLLLMOPMQQPRPOQRPQPLMMLKKKLKKKJKHJLKMONLOONQNONNMMLMMLKJMLMJLJLKLHJKKMHKLKIJJIJHKJIHHIJJIHHJJJIIIIIJHJIIHKKIIJJLIHKLKLLLJMLMMKLOOMMKLLJKIJHGJGGHFFGGFDDCBADCEIJIJLKKPQTRRRTSQPNMMKMMLLMKIMLJJKIKJKJLLMLNMPPOOMQPOPNLPLLJLLKJKKJLLJKLKLMNNNONNMONNMKMLLLMILKMJMKJJJLJIJKJLJJIKIJHIIIHIIIIIJHIJHHHGHJGJKJJHIKLJHKJIIJKKKMLLKKLKMMNKLLKMLJKKLJIHIIGGFFDEDDBDBEFFHJJLMMMPPSSTSWSRPQPONLKLLJJKLJKKKKJIJKJKKMMMNQQRPPOQQMNNMLMKJIHKKJIJJILLLLLLMNMMNMNMMMLMLMKLLLKKJLJIKJJKIIIKHHGGIJJHIIIGGJFKIIJIJKKIJGIHJGJIIIIJKIKJJKKJJKJJKJJLKIKIIKIKJKMJKIIGFGFFFFDFDHFECEGIIILILMNQRRTWUTURSPPOMNLJKLKLJLKJIJKHKLJJMMLMNMOOQQOOPNNLNKKJKJKIJJJIIKIJIMMMMNNNLLNLLNKLNKLKKJKKKLKMJJIIKJKKJHJIKIIIJHIHJHIJIHIIIHJHJJIIJIKIJHKJIKJKLKLKKKKLKJJJKIJIIIIJKLKKKKJGHFFEEHFDGGFCFFHJJILMNOPORTTUVVVUSQOONNMMKKMMKJHKJIHKJIIJKLLLLNNPONOONONMLMKMJIGHJKFHGHKJKGLKMMKMMMNMMMLLKMLJKKLKJIMJJJKKKIKIJJIIIJIIKIIGHJHIJKHHJGIJIKHHIGIJHJJIIKJHKKJHKJLKKKLIHHIHFGIHKKLKKJKIIGFHFFHGHDGGEHJIKJMLOPQRTUVXWXUVSQQOMNMKKKMKKJJJJJHJIJHKKIKLLMNOQOPPQONLOLKKKHHJIFHIGIJHJIKKJLMLLLNNMMKOJMMMKJLLLKKKJKIJLJKJJJIHJIIJHIIIGHIHHKHIHIHKIIHKJKIIJKJJKIJJJKKIJJLLJJKIJFHGGIILLLMNLLMIKKIHHFFGEFGEHGHJJLLLNOPRSVWUVWXVSRQONLLLLKLKKILJKHJJJHKJJINKLNNPNPQOOQNMOMLMIIJJHHEHJIGJIIJIMLKLMKLLMMKMKKKLJKLLKMLKIJJIKIJIKIHKIJIHIIIHJIHHIKKLGIIHIKKHHKIJHKLJJKJILILJJJJMKJIHHGHGGGGJKMMOMOMLJKHIGGHHGGFHHHGIIMLLOOORRUVXWYXWSSPPNMLLLKJMKJLJIIKIJHJKIKILMLMNNPNPONQNMLLLHHIHFHGFFGGEIIHKJHKJJKLLKLMLLLLLJKMHMLKIIKIJKHHKIJIJFIIJIIIIIKIIJLHJGKJIJLIJKIJIIJIJKILJKJJJJLKLKKHHHGGGEHIJKKNMPPOPLKIIIGGGGEHFEGFGIJKOMOPQSUVXYXXWTQPNOMLLLKMLKNLLJLIHIHIHJJKMLNOOOOQPQPOMMJMLJJGGGJGEGFGGFGGIJJIIJKKKNKKLKLMKKLJKJJKJIJKJKIJJIJHJJJJILHGIIGIIGJIHLIHJKJKKKJIIIKKKJJLKKLILKKKKKKJIHIGEGFGJKNOPPQPNNNKLKIFHFFHFFEEGHGILLLNPQRSWWWVTSTQONLLLKJKLLILJIIJHJJJJKKLMONMQPPQPOPOQNNMKIJHIGEEFFEDEFFGGGHHJJILJIJLKLIMLIKLJIKKKKJKIJJIJIJIJIIHHIHJHJHIIKIKJIJJIJIJJJIJJJIKLIIKLKMLLJKKJJKIJHGGHFFGIJNPQPPQQPNLIMIHIIFGFGEGEIIILKLNOPQTTVWUVSPOOLKNMMKLKKMLKKJLIJIJJLLKMONPQPSRPQPPOOMNNLIIHIFHEFEEGGEHGIGGJIIJJKLKKLMKLKLLKKKKKJJKLIHHJHHHHHHIHIJIIIHKILJIJJKIJIHILJKIKJJIKKKJJIKLIKIKLLLJJIGGFFFHIKMORQQRQNOLKJHGHHGHGFFFGFIJGJMKNQPSTTVTTQSPNNNILLMKLJKLJLJKLLJKMMLMKNOPQOQPQPPQOOOLKJJHIDEFFFCEFEDEFFGHGHJHILJKJKLLLKMJJMJKJIJKKHKJKKIJGJIIIIIIIIJHHHJJJIJIHIIJIKJIIKJKJKLKKJJJKLKJKKKKHHGHEDEFHKMOQQROQMMKLJIHHIFHHGGFFHIHIHILNPQRSTRTQSPPMLMJJJMLKLKLKLLLKJKLNNLNOOOQSQRQRROOPOOMLMILGHHEDHDEGDEFGEGEHIIHJIIKJLKLLLMJKLKKKLJJLJKGIHJHJIIHIIHIHGHJJIIIJKHIJIIJIJIIIIKJIKJKIKJLLKKKJIKILGGHEEDEIIKNRSQQQNOLJKIHIIHHHGIHHIEFHIIJJOPQSSRSQPPMMNLMKLKKKLMLMLLLMMMMNLNOMQQRRRQQRPRPPMNMOKKGHGGFGCGFEDBFEFDGHGHIIIJJLJJLMLLJKHKLJKMJKKJJJJHKKJIJJGHIJHIIJHIKJJKIKKIILKKIKJKJLIJJJLMLMKKKLLJKFGDEDEEEIJKPNRRQPONLJHIIIIHJIHHHHHEFDFGGJLMOQRQQPOMNNMKLLLMJLKMLLLMMNLKMMNQQQQRQRSQSQQQQPLNLNLHHKHGHFHFCDDEFCFFFFGIJJIJILLMLKKNLKKJKLKIILJIJHKKJHIHIHHIHKGKHIHIIKHIHIKKJIJIKJKKKLIKKKKLLMKKLLJKIIGFEDBCEDHJOPORQONKMJKHIHHJIJKIJJGEFDDFGIJKNNNONQNOONJLKKMKLLLMMLNMOMNNNNMOPNPPQPRRPQPPNNNNKKKMLKHHIGFFEHEFGEEEFFGFGKKIJJJMKLKLLKMKKIJKIKIJKIJHGHJIHJKJIIHHJGJJIIJKKJIJLIIJJIKKKKKJLLLKMLLLNLKJIHIGEDCCEEFLLOONONMLLHJIHGGHIKIHJIEDDBEDFHHKKLLMNMNNNKLMMKLKMKLLMLMMNPNOOOPOPPRSQRRRPQQPPNOKNKLLJKJIHJHHEFEEFBDDEEDHIIJKKJLKJLJKLNLIJKKIKJKIJJLHHJGHIIGHIGGIHHIIIJHLKJKJJKHKJJLLKKKKKJLLKLJKLKKJJIIGFBDCCFHJJMMOOMMLIKIKIJHJKIHJHHGDBCDBDEHIKKLMLLKLKKLLMKLLMLNLMMONNMQOPPRNMQPQQPRPPRPQONMMKLMKJIJKHJHHFFGEIDEFEFFGFIJKKJJKKNLKMKLJJJLJJIKIJJJLJJHIIJJHHIIJJIJFJKJJJGIKLJLJJLKLKKLJLKMKKJLKKMKILIHIGEDDEGGHJLLPMKMKKIHGIFHGIHIHIFFDBBBBDEFGJKLLLKJMLLLKKLMLLLONNNMOOOOOQPPPPRPPQRQRPNONOMMLLLLKJKJJJJIJHGGFFFEFEDFFHIJIJJLKLLLMIMMLKKJKIJKJKHJJIJJKIJIKIJKHJJJIJKHJKJJJKLLKILLKLMKKJMMKKKKKKLKKLJHIFEDFGFGHJIJKJLLJIIGGGFFHFGGGFECCABBBBEEFHHJLIKJMKJKLKMMLKLLMNMOMNNQNPNPPQNOOQOQOQPPNOKKMMKKIJJKKKLLKGHIGHGFEHFHGJJJIKKJLJLMJJMMKKJLLLKKJLKHJJJIKJIIJKJIJHHHJKJIJHJKJIJJIKKLKLKLKLKKLMMMLMLIKLKKGHEEFFGGHIKIJLKIJHHGJGHFGHHFFDDBAAB?@@BDEDFIIJILKJLMKKLLLMNNMMOMPOPOOQPOPQONOMQPNNPMNMLKKMMKKKJMLMMLJJJHIHHGGFHHGFIJJKJKMLKMMMMJMJLKKJLKLJMJIIHJIHJJHIJKJJJJIJJIKLIJKMIMKLMJLMLKKLKOKMKMNLLNLMKIHIFGHDFGHIJIJIIIGHHFEFGHFEFDECACABB@@@AABFGJJLIJKLLKLMNKKLLNOMNPONOPOPOOPPNOOONMMNNNKMLKLKKJMLKLLLLLLMKJIFGHFGGHGIGJLKJMMNMLNLNKKLKKLLKKKKKJJIKKIKJIIJIGLGJIKJKIJKJKJIJKLKKKKMLKMLLLMKLKLMJJLKKJJIGIGGHHHIJKIJGIIIHGGFFFHFGDBCB@A?A@@B@CBEHIIIIJIKJKMMKKLKMMNLOONPMOPMLMNNMNMNOOMNMLMMKLMJKLKMNJMMLNLNKJIIIHFIHHGKHIJLLLLLLLLLMKMLLLKMKLKJIJKHIKIKILJIIIIJIJJIJKKLKKJKJKKIKMKJLKLLKLLKLJLLMKKKJIGJIIHGJHIHIJHIHHHKHFIGGFEFGDDCBAAA?A>B@@CCFHHJILKKKMKKLNNNMMONPNOONNMPNNOONNOMLNKMNMLKLLLJMLKMMLMMNNNLJMLIHIHFGHGHJJJKJLNLMMKMKLKNJKJLLLKJJJJLJLHKIIJKJKJJJIJJKJJKKLJIJNJJKLMLKKMLKNNKKKJKLKKLKLJJKIJJILKIJKJHJJKIIIIKHFFDHCFDDDCCBA@@@AADEFHHJLJLLLLJNKMOOLNLNNONOOONOMMONMLMLLNLMMLLKKKLIJJJLNLMNNNMKKKJHIJIGHHHHJLJKKKIMMLMMMKJKLKNKLKLKKJLKIJKIHJJIIJJJJJMIJJJKKKJKMKLKKNJMLKKLKLMMLMNMLLLKJKLJHJLIKKKMKLKJJKKJKKKIHIHGGFDCDCEBB@CABBDEFGJKHHKJLMLLMKMMKKMNOOPOOOPMMKNOMNMKKKMLLMLLKJKLMLKMNKMNNMNLKNILIHJGHFJKGJHKKLMNKLKMJKKLKLLHLJKJLJKJJLJIJIJIKKHIKJKJKLKLKLLLMMLLMNLLKLJLLLLMKJMMLLLMKKJMJKMKLMNNNONKLLOMMMLLLKIGFHEEDDEGCBDCACCEGFHHKHJKLLMMKKNKLMLMPNMMNPNNMNMMMMMLMKLKJKMKMJIIKKLMMOLKLOMLLKJKHIJIHJJIJKLKLLMLMKNNNKLMKMNKJKKKLJMLJKIJKJJKJJKKJLILLJKJKJKKKMKMOKIKLLMKKLLNLLKNLLMKKKJKJJMNOOPONONNNNONNONNLKHGIGFFGGFGDDHCDCCDFGFIIJJKKMNJJKLMLNNMONLQPNONMMMMLMMJMMKMNLMJLIJIKKJLKNNNLMLKMLHJIJIKJIIIJJMKKMKLLLLNMMLLMLLKJMKJKJJKKKHJHJJJKJLJIJKLKLLJILMKLKMKKKLNMJMKMKLLMLNLLMIMKKJLKMLNMONOORPNPOOPQPNMKJJIIHHIFGIGGGFEDEEDDHGHHJKKKMKLLKLMLMNNLMMLNLMMNMLKKLMJIKKLKKKJJKLIJJJMLLLLMMKLLKLJLKJIJJKKLIMKLNLLKMMMKLLJNMNKLLKKJKLMJJIJJJIJJKJLJJJKKJKKKKKJMLLKLKMKMLMMLKMKLKLLMLKLJLLJKLMMORQSQQQQRQQRSQROMJKJIHHIKKKHHHGFFEDFEGGJJHLKMLLMLMKKLLMNNONNMMMMOMKKKMKKLMMJMMIKLIKIKKIJKKKMLMLMLKKLLLKIKLKIJLILMNMJLLLLLLMLLLNLLLLKKMLLMKJIJIKJKIMLIKKKMLKKLKKLKLLMLKMKLNKLLLLNLLNJKOKLKLKJLKOPROTRSRSRQSSQSTROMLIIIJJLKKKIIIHFFEEFFJGHJHKMJNMMJLLLMMLNMOMNNLNMNJKKMKLKKLKNLKJKJLKILMIJLJLMMMNMLLNLKKKKJJKKJJMKMMMMNMLLLLLMKMLLLKLLMJKJLJLKKJIILKLJJJLKJKJJLLLMKLNMLLMMNMLJLMLLMKMMKKLLNLMKMMNPSQTTRUTSTSQRRTRPPMMKILLJLLKJJHGGEFFEIHHJKJMLJLNLNMLLMMPLMNKMMKMLLKKMLJKKLLLLKKMLMLMMHKLKKLKMKMMNNLKKLLLKLMKKLLLLMJLLMLLMLMKLLJLLKKLNKKMKMLKLOKKJIJHHKJKLILKNNKLMMKLMMJLKLMNLLLKMMMMLKMLMMOMPPOQQSTTTUUSSTSSRSTRPNLMKMJLNLLLJKGKFGGGHHJIHKKMLLKKLKKMNMMNMKLMNONLLKKKLLKJLKNMLMMMNLMMMKKLLLNNLLNLKNMLMLNMKNMKLMJLMMLLKLNLMMLKKNMKMMJKLKJLJKLLLJJIHLLJJKLLKMKKJKLMLMKJKKMLJKLKLMMMKKLLLKKLNNMMMQQRRTTUUTVTSTTSRSTRQONMNMOMLMKMJJIIIHHHKJKLMLNNMOKLKNMNLKLKLLMNMMKMKMLJKIKLKLKOLNMNNMMNMMLKKMNLMMNMNNNOLMKLNMNMMLLLMMMNKMLMMKMKKLKLNLLMJMLLKNLJKJKKLLKKLKLKJOJKLLMJNNLMLKKLJKMMLMMKMLNKMNLOMNOPQRRRSUTUUTRSSURTSTPTSQONPNLNONLLJLLKJIKJLLLNMNLNLLLKMMLLLNLLMNLKKNMMLLMKKJKKKNLNLNNNOONNMNNMNONPMMMNPPPOONONNNNMLLKMMMLMMLMJKNKLMMMMLMKLKLJIJJJKLLLKLKKLNKLILKKLKLMMKLJJLLNJLMKKLJLMLLMIMMOLNPPRSURTVUVUWVTTUTUSTSRTQQQQPPONNOOJMLJKKLKLKKMOQNMLLNLMLLMLLLLKNNKMMMLKKLJLJJKKJLNOMOPPOOPNNOPNNOPOPONQNPPOQPPPONNONMLNMKLLJNKMMLMNOMMKLLLLLLLKLKKJKKIJLKMLKKMMKMKLNLKKMLKJJLMLLLNLMMKKLLKNKMMOOQSSUUUVTXVWVVUTQTRUSQSQTRQRPPQPONNMLLLLLLMOOPNOQOPPLMLMLKLMLLKMLNONNKLJLJKLJKJKJKLMMPOQPPPOOONNPPOPNPPNOPPPQNQRRPNNNOLNMLLMMMLLLMMKKLLKMKLMKKMKMKKJLJKKKIKKIMKKLLKKLKLLKKLJLKKLMMKLNJMLMLMLKNNNQSRTWVWWVVXVVVUTQSSSTRTSTRQQRQQQNMOLKMNLNMMOOOPRPPPNONLLKKLMKNMMMLNMLLMKJJKIIHJJKMNONNQPPPSQPPRPQNPONOPPRRQQQSQSRPPOPONMLLMMLMMLKLMMMMLLJKKLLJMJKJJLLLKINKJKKLMLLJJMJLLLJLKLLMNJIMLJKLJLMLKLLLMNQRSVVWZYWWWWVVUUUSRSSSSSSSRRPPONQOMLNLLKMMNOORSPQPRLPMLMKLMMMMLMLMLLLMKKJIKJIJKKJLMLOOQQRRTQSRSRRRPOQQQRPSQSTOTTPPPOONNMNKNKMKMNMLMMLLLLNKKIMKJKLLKLKKKIJKKKJLJKLLMKLKJKJKLLKMKLMLJKLLKKLLMLLJOPOQTVWZYXXXVWWWTSTSUQRRTRQQQRPQPOPMMJLMMLLMNNPPRQPQPPNMILLLMKLMLKNMKLMKJKKKKJJHJJJLOPORRRQSRTSSTQRQRQPPQRQSTRSSSRRQTPQMONMNLMNLMLNMLLJJLJLIJJKLLILJJKJLLJJKLMKMKMLLLKKKJJLKMLKJKNJKLLKLKLKKKLPLKNQRVXWZWYZZZXWWWTRSTRQPSQSQQRMPOOOLLLLLMKNMNNMPROOPPONMLMLMKLNMLKMLMMMLKLJKIJJIIMKMNNPPRSRRVUUSUSRTPRPQPRRRSRSSRSRPQOOPMNLMLKKLKKLKJKNMJLJLKLJLLLKLMKKKLLJLKJJKMKKKLLLKLKKKLLMIJKLLMLKKLKLKKMLLNQQTTWXZYY[YWZXWYXUSRQRRQROQOOOMNNMLMNJMKNNMLMNNPNOONLNNNJMKLKKLKLLLJNMLJJLIHJIKIKLMLPQQRRUVVUUTRTRQSSQRQORQSRRTUSRPSPPOPMMLNKLKLLKLMLNMKMLKKJJLIKLMJMIKKLHLKKJNLJKILJKKJKJKLNKKIJMKJLJKJKKJLKLIOORUWYYYXXY[ZZ[XYWUURRROOPPNNMNNMMKMLJLNLLNKKLMMOMLLMMLKLKLJKMMLMKLLNMKLJKLJIIKJKKLLOQPQRRTTSVUSUTSQRQPRPSQSRSRRRUPQPOPPMOKL