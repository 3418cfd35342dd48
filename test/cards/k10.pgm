P5
192 64
255
MLLMMKLMNKLLLJLJJJIJJJHIKJJIKLKMNMMNMNNPPNONMLMNKHKJIJKHKJKIJLLKKMNMMOQUUWZXZ[YX[ZYYZYVTQSQOMNNLMKMJLLKJKKIIMMMKJIHJKJKLJKJKMMKKLLMLLKJKMLLLKKLMMMOKLNMNONNLONOONNPPPNQPQOOOQPPPPNOOOOMONPNMPLLMJKKKMMJLJLKKJKJLJIKHKKLKJILKJLKMNLMLOONNNMNMLLLKKLMIJHLKIIKKKJMLMLMLOQQSVXXYYYYYZ[Z[VYWUSSPNMJMKKLMKJKHKKLKMMKMLLJHHHHIJJINJKLKMJMLMMKLKLLLLMLNMLLMMLOLMNMLMLNMOOPMPPQPPONPPOPOONPNPONMOOMNONKMLMNMMLGKIKIIIIKGJKKJHLKKMJJLNNOMMNNNLLNLLMMNOLMMIJJJIIJIIIJHMIKKKKLLNNPQSUWWZZXXYZYZZZXVUUPPLKKGKJIKILJJJIKJNMKLLKHFHHGHHKJJLLJMMLLMLLLLMLLMMLKLMMLNMMNMOLNNPONPPOPPOOOPQSOOQNQOPQONOPMPOMPNNNNLMJKKKKKJIJJLIGKIJJJKJJMLKJMMNMNNNLLMNKLLLKMMMNLJKLJJGKIFGIJLKKKKKLMLKOPRTTXWXZYXZXZX[[ZWVQPOLJKJKIIJJLJIKJKKLKMLLKIGFGFGHIIJJLJLKLKKMLKLMJKMKLLMMMNMOLLNNMMMLNMQOPNNOOOOQOPPPPONPPPNOQNONNMLNLNMMLJKLIMJIJJGHIHHIJKJLJLKLMKKLLMLMMLLJIKLJMLLNNJKIIHIHHIIJIIJKJJMLMMMKNNRSVUXWXXWWYXXWYUUSQNKLJJJJILLKKLJKJJKLNKMKKJHGEEGFHJJLKKKMJKJMMKNMKKJKJKKLKKMKMNOLONMNNQNNNNONNPQOOPQNQPPNPOPNPNPNNMMOMMKNMMIKJIHIIIGIIIIHJJJJKJJKMMJLMLNKIKKMLIJJKKJMKKKJHHGHHGIIIKIJKMKLKLLMNOPRRTVUUWVWUVWUTVRQNNJKHHJHHHLKKLKJJMLLLNMLKLKIGGIIIILKLMLMKKLJLKLLMMKMLLLKKLKOMLMNMLMNNMOOQPQPPPPOOPQONOOOOONMOOOONNLNNOMMMLKKJIJHJHGIHHIIIJIKJKLLLLLLLLKLLJLJJJLIJLKLIIJJGIGHHHIHIKHIIJJKKMMLONOSRSTTVSSTRRSSRPQPOLIHGFFFHJIKKMMJJKJMLMLKLJJJHIKKIKLLKLMKMKMKKLLKJMNKJLMKLLLLLLNNNMOLOOPMONPOPNNNPQPPOOPPNOONNPOOMNOMMMMMKLNLLKJJHIGHHGJJIIJIJJKLLNJMHLKLJJJJIIJJJKKJIJJJIHFFHGGHHGHIHILKLMMLMPPPRSURTRSQRNNONNMKKHFFGDDGGHLMLMMLLKLLLKOLMJKJLKKLLLJNMLKLLKKKLKKKKJKMLLKLNMLLMMLMMOLNNOPNPNOOONPNPNPOONQPPQONONNOMPNNONMMLKKHKKJGIHHIHHIIIIHKKLJJKKKKKKJJIJIIHJIGIJGJJKIHGHGHEFIFFHIKJJJLLKMMMNNMPOQOPQPMOMLLKJJHFHEFCCFFGIMNMMMLMLMLMMOMNOPPNOMMOLLMKKLKKMKLMLLLLMLMKMLKNLKLLMLNNNMNNNNNOOONPNPPONPQPNQPOPONPNNNNMOOOMLLJKKJKJJHIHHIHGJGIIHIKKKLKILIJIJJIHHGIHGHHIJGJHHIHFFFEFHGGIIILJKKKKLKMLONOONNNMLLLLJIKIHHFFECDCEEFKLMONONNLKKMMMQOPOPQQPONLNMMNLMMLMNLMJKKKLNLMMLMMNKMNMOOOMMNLPMNOOOPMONPONNOOOONONNNOOONMMMOLMOJKLKKJJJIHHJJHIIHHIHGJJHKJJIJHJGGGHEIGJFGGKIJIGHJHEFGFHFIGGJKKKJKLLMLLMMNMLLLLKHHGFHEGDGECDBCCEGGLLNONOPKNMKMNNNQSSRSRRPOOOLMMKLLKMHKKKLMLKLLJKKKMKOLLMOOLNONOONNPMPOPQONNNOOOONPNOONMOOOMNNLLMLLKLMLILKIKJIIKIJHIIIIKKJIJHHHIGGIIFGGFHHHFHIFIFFHFEFGFGEIHHJKIJJJMMJLMKJLMMLJKHGHGDFEEEDEBCBCBFHILMNPRPOLLKIMPOOTTSSUSRRRMNLMKMLKKMLLKLJMLLLMLLMKKLNMNLLMNNNNMOMOPNOOPOOMNOONNONNPMNMNMNPMKLMMMNMMLLLIKJLHJIIIIKHIHHHIJJIIFIFGHHEFIHGFGHHFHFHIGFFFFGFDGFHIHKIJKJKJMLLMIKKMKKKFFEFFCDEBDDEACDECFGIKLPOORPMLKKNOPQTUTWUVUROOLNNLLKMLLLMMKLKMLMLLKLJMLMNNMNMNNMONMMNMLMOMMMNNOPOOMNOONNNNNMNNPLOQMLLLNLLMKJKJLLJHKIJJJIIJIHHHGGFHEEEFGGGHGGGIHJHFGHGFEEFHEIGHJJJILKJLLKMMLKJKKJJIGFDCADCCDDCCDFDFGIIKMKOPNJLLKKLNQSTTUWYVUTRONMMMKLLLMLKMMJLLLKKNMKNLMMLMNMMMNLMMMLNNMOONPNNONPOOONNMNOPOOMLMLNNONLLMKLLLLJJLLLLMJJKKIJIGGIGHGFHDGGFGHFFGGGGIHHIGHFGGFHGGEHGIIHIKKKLMLLLMLLLJKKJJHFFCDEEEBFEDGHDFGIKNLONPMKKKMJKNNSTVVVUVSROOLLNMLKLKJJMLMKKKLMLKLMNLKMMNMMNNKOOMMONNNMONONONNLPNMNMNOONMOMNONNNLMLMKMMLMMLNLLJKLKJJKLJJIIHHGFEEEGEGFGGFFGGHIHHHGGGHHGFFGGHHGJJKKJJLJKMLKNMMLLLKLHFEFFADDEEFFFHGGIFKJLKKIMKKIKKKNQQTTWWWUTRQNMNLMKLLMLLLMMKJLKJMMLMKNKLMMMMLNOMNMNNNMLNMMMMNONLNNPMMONNNNMJMOLNMMLMLNKNLLMLNLLLMLLLKKKLIIHGGFGEHFEDCEHGHGHFGIIHIHGGFGFFFHFEIKKHJJLJKKKKMKLMNONMMLJHFGFEEEFEFGGJHJGHGHHGIJHIIHHIMOOOTTTVUTSSOOLMMLNLLMKMMKJJKMLJKNNMLKOMNNNMMKNLNLLMLKLQNMNONOOOMMONOMOMOMNMNMLNKLNKNKMLMKLNNMMLMLNLLLLIJIHFFGGDEFDDGGGFHHIIHKGHIJHHGGFGFFHFHJIJJMKMMLJMMKMNPPNNMNLJKGGEEFGGGFHHFGGGGEFFGFGHGIIJKLOPQRTTTVTOOONNLLLLKKLIKLKLLKLNMKMMLKLLNLMMMMNMMMNMNMNNOMNMNNNMLNMMMNMNLOLKNLKKLMMKLNLMLLOLNMLPPMLLMLJJJIHGFFDEEEFHHHHHHIKHJHIHHHGGHFFIHEHGGGHKIJKKKLMLOLONMRQOONOLIHIFFGHHHGHIHGHGGECDEFEFFGHJMMOQRUTUTRRPRNOPNMLNLMLJKLLKLLLKMLKMKMLMNNMONMMMMLNMNMNNNMMMMKMNMNMMLLNMNMNMMMMLLMLLLMKLMMONMNPNMJKLMJJJIGIJFFFFFFGFGGHJKJKJJKJHHHGGHGFHFIIIIHKKIKLMKKLMONMPROOQNMMMIIHHIHIIHGIHHGFFDBABCCEGGHJLLJNNQRSUTSSPNOOLLKKKLLLMLMLLKJKMMLLLKMNLMNMNNNLMMNNNOMNLMMOLLMNMNLNLMOLLNLMMNOMMMMMKKLMKMMNMPMNMMLNLMKJJJIIHGHEHEGFIHIHHKKJLKLIHKGJGGIGGGGHHKIJJJKKKKIKKLNONPPPRNLLMMKHIHIIIFJIGJHFFCBABCBDFGHHHKLNNPRTTSTSPNLMMLLKJLKNMLLMLKKNJLLLLMNLNLNMOLMNLLLKLLOONNLNMLKKNONKMMLLMMLNMLMMNMLMLLLLMMNMLNOMMLNMLMJIHIJIIFHHGEGGKIJKJJLJLKIJJJHHGIFGFFGGIIIJKILJKKKKKMMMPOONQNOMKKKKKIIIGHFGHHFECCCB@CCDGHIJKJMNPPRRSTRSPONMLLLMKLLKMKLNKLLMMMLMMKMNNMMMNLNNNMNNLOMLMLLNKOMMLMKLLKNLKMKLMNMKKKMMLLLMKMMNMMOMMNLKLKKIHGHHHHHGGHIJHKKJLLKLMKJLIHKIGHGFIGHHHHJJIIKJLLMJLKMOMMOKMMLKLLLLKIHHIHHHHGHFBDECCCCGHIJJLLKNORRUUURSPONOLLLMLKKMLMKMJMLKMKLNKMMLLNNKKMNKMMNNLMLMMMNMMKMLKLLKMLLLKNMLKLMJLLLLLMLMLMMMMMKMNLKJLJIIKIHHFGDIHIHGKJMMLLNNLMJKIHIHGEFFFFHGHIIGLIMLMJLMMLLNMNLOKMMLKMJKJJIIGHFDFFEEFFDCDEHFHKKLMLMNRQTSTTTQRPNNNMLLOKJLNKLLLMKKMLLMNMMNMMMKNOMLKMLNNLMKLLLKLKLKKLLKMLKLLLIKLKKKLMLLKKLLMMNMMMLJNKJJKJIHHFHFFGHGFHIKLJMLLNMNNMKLIJHKHGFGJHHGGGIIJJKJLLLLLLLJLLIHLIKKLKMLKJKHHHGEEFFFFFEFFEFGJKKMNNOPPTTSUUSSSROONMLLLMKLLMKMKKNLMLMNNLKOMMNNNOMMMLMLNMLLLOMKJMLLLKKKLMLMKKMKMNMKKLLJLMKKMLMLMMLMJLKIJKGHHGHFGGGGHJIKKMNMNMMMNLLLILJJIGGHGFFEIHJIIKLIJKJMLMLLIJHGIIJIJKKJKLJIGEGFGGGEFFDDFEFIJKMLMPORTTXWXUVTSQNOMNKMLKKLLMMMKKMLJMKMNLMLNJNMNPLLMLMMMLNJMKLLNKLJKLNKLKLJLKKKLLLLKKLKLLKLJNMKMKLKJLLJHIIIHHGHDHGIJHJIJKMOOOOMMMMKIJHJGGGFFGFFIHIJKLHKKLMKKMLKIHGHGHIIKLKKMJKIHIHFFEGFEFEGEFFKIKKMOPQQSUUWWWWUURQPLNMLLLKKLKMKLKNMMKLLLLNNOLMMMNMNMLMLMKNLMLLKLMLKKMJLKKJMJJLKLLJKKNJKLMLJLKJLNMLNKJKIIGHGFHFGFFEEGJHJLLLOONPNOLMLLJGJJHFGGIIHGIJIJKLJIKJNKLKJHIJHGGIJMLLKMMMMIKIGGGGGFFJFFFGIILNMNOPQRSUWVXVSTSOOMMMMOMLKMKMLKKMLLLLMNLNNMMNNLLNONOLMMLMLMLKKNKLLKKKKNMLKKIJJJKLKKLLLKJMKLMKLJKKIHKIIHGFEHEFEFEFHGIJIKLMMOMOOOMLMIJIIIGGGGHFGGHHJILKKIKLKJLJHHHHFFGIJKLLOONMLJJJHGHFFFIGHHGGIJIJNOOQPTTTWXYXWUPQMNOLKKMMLLKNLLMLNMMKNNMOMNLMLNMMLKNNLMKLKLMKJLKLJKLJKKKJKJLMLKMKKLLKKLJLMMKMKKLLKIHHIHGFFGFEFEFFGGIKKJMONNNONMJLLKJIIIGHGHGIHIHJJJILJIMLLLMKIHFGHFIHILONQOPNMNJJJIIHHGGGGFEFGGJKLMMOQPUVXVWXVUTQOMLMLMKLKJLKLLLMLNKLLNMLMNMOKMNLMNOMMMNMLLKLJJMLJLIJJKIJKLKJLKKKKLJMLKMLKMMLNKLLIJIHGGHFGDCEFFEEGHGGJIKKNNNMKMKLKJHIIIIHHHHIIIIJIKIKMKKJLLIHKIGIFFFIJMNNOPQQPMMJKJIHIGGGEFGFGHHIJKNNOQTUUWXVUURQOMNLLLLMLJLMLKKLNMLNMLLLLNMMMOMNNLNLLLLNMKNKKKJLKKJJJJKKILJJIJLLKKIKLLLONJJMMKJKKJIKFGGFFFECDEEEFEHIJKKMMLOLOMKJIKIHIGIIFJJIHKJIKLMJJMJLKLKIKGHEEGHFHKNPRRRRQOMLKJGIEHGEGEFGFGIHKMMLPQSUVUUUSSRONNMLLLMKLMLOJNLOMNKLNMNNPMNNNNLNNNLOLKMLMKNMJJKJLIKJKLJIKKKIJIIKKLLJKKKJLLMMLLLKIIJJHGFFGEECEFDEGFHIHKKLKOLMMMMJIIIHGIHIHGJIHJJJKKJKLMLMMLMJIJHFFFEHJKONPQRQPPNLLJHHHHGGFHFGHFGHJKIOONRTSVVTTQOOMNMLJLJMLLMKMLNLLOMNNNNNOMOMMOLMMLLNMNMLLMLLJJKKJKLIKKIJJJKKKKIIKJJKLKMKJLLMLLKKIKIHGJHEFDFFCCDDCDFGGHKIKLLLKLLJLIHHJIGHHIIIIILJKKLLNLKMMKJJGKGGEEEHIIMPOTRRQPMNKJFGGFGFHHIGGFHHGHKJLMQRUUUSQRQOMLMKMKNLLJMJLLLMMLNMLKMMNONLLMLMMMNNLLMLLLLJMKJKJIKJKJGIJHJJLJKIKKJLMJKKLKLJLKJKLJIKIHGFFEEBDCCFDDEGFIHJJKLJJKJHHHHHHHHHIIJIKIJLJMJLJKJLOJJJJFIGDDCDHKKORQRQPNNKLJHHHFGHGFHIIGEHGGJIINOSQRQQPPPMNNNKLKMMMNMNLMMLMKKKLKMNMOLNNMNMNMLLLNMLLKKLLJLKJKJILIKHJKKIIJMJKJIKJJKMKLKLMKJKNLJIIHHFFECECECFCFFEHIHIJIKKMKKIIHHHIGIHGKJLKJMJJMKKKMLLJMJJKHFFFECDGIJPOQROPNLLIHKIHHHIHIIIHGGFGGFIGLMOOQQSOPPNMLMKLLMLLNMMLMNKMLMLMLMNOMOMNMNPNOONJMLLLJLLJKKLJJMIKKJIHKHKKKJKLMJLIKKNKKMKLJKKIJJHJHJIEFDFDDCDCCEGGGHIIJHIJJJHIGHHHIFIIJIJKJKLKKMLMKKJKKLKHHFECCDDFIINNPPOQOMLKJHIGGIKHKHHHFGFDEEHILLMOOOOMOMKKLMKMMMKLLMLJOMNMMMNPMNMMLLMKLMMNLNMLLMLLJKKKKLLKLKLJKKKLKJIJJJJLLKLIJJLMLKIJLLKKIKHKIHHHGEEFFDEBEDEHGIGIIIHGJHHGHIGHIJJJLKLLMLLLLJKMKLKJKKLIHGCEDDDFIJNLMPOMMNKHKHIIHJKIIIHJEEFCDDEGHJJLNNMLMNMLKKKJNMLMMMONLMLMNMPMMMMMMMMMMNMLMNMMNKLLMJMLLLKIKKJJJJIJJJIHJJJJKKJKILJJLMLLJKKKMHJIHJHHFEGDDFFDEFEGGGJGJHIJHGHGHGGHIKKJJKMLKMLNMLMMKKJLILJIIFDEBDFFFGJLNOMMMKJKIHHHIJJHGGFFFDCADDDEHGLKLMMKMNMMJLLLLMKMLMMLLMKOMMMNMOMNOMNNNMMMKKOMMKLKJKMLLKLKMKKKJJJKJKHJLJKKKJMKKMKMLLJJMJIKIKJIIJJIFHGFGGCECDEFFGFHJHHIIGHHIHHHIIIKMLOLMLMMMMKLMLMKMKJIGFFEBCGEHGJLLMLLKKKHJGIGFIJGGGFGDECAABCCGIIJJJKLMKNMLLKMJKMMMMLJLNNJLLNNMLLOMMMOMLMNLMLLOLLMJKJLKLKLKJKKLIIJMJKKJJIKJJLIKLKKLLKKJKKKLKKILJIIHGHGFFDFEFEGGFIHHGIHGHHFGGFIIJJKJLMMMNMLLLLJLMNKLIJJIIGEFDCGFIJKKKLLKJIIFFHFIGGFHFFDCCB@ABCDFEGJHLKJLKKOKLMNKMNMOLMKMMMMNMNMMMPMMLOMNNOMMOOLMMNLLKLMLJKLJLMLJJJKJKKJJIIIIJLKIKLLLKLKKLKLJLKJMJKJIFIIGEGEFFEEFGGHIHGHIHFFHFIHKLJJOMLNMOMMNNMLNLNKLLLIIHHGGEGHFIIIJIKLJIIIHHIFFGHGEEECAAAAB>AACDGGHGLKKJLLKNNLMJMLKMLLNJMNMMMLMMMNMNLMMMOMNLMLMNKMMKLJIJKKIJKKKKKJILIKJLLHLKJKKLJKLMKKMLLKLLLLLLLKJIIHIIHGGFHFGHGIHIHIGFFGHHIHHJKMLOMOOONMMMNJLMLKLLLKJIJFGGGFFGJKJJJJIHJHGEFEEGEEEECCB@?A??@@CDFHHJLMJKIKLLMNLLMMLMLMNMNLLNMMOMNMNMNNMMMKOLNKKLMKLLLLKMJJLKJLKKLIKLKKJKMKLJKLJMNLMLKMLLLLLMKMNJKJMKJJIHFGGFFFGIGHIGJGHFHFHIHJJLKLMLNMOMMNLMKMMLLLKOKLJKIIGHIEIJGIHJJIHJHHGGGHHFEGECCCAA@?A?@@BCDGGIJIJKLKLLLNMMLKOLLLNMMMNMMMMONNMNNNLLNKOMMNLNMLMKMMLLLLKLLKKKKLJKIKJJJMJLKLKLLKLMMLMMKKKJMLMNMMKJKIJIJHHFGFJIHHIHGGHGHHHIIKJKLLNMNOOOPMNMONLLKKLILJLJIIJJHJIIJKIIHKIIIIHIFHGFFFFDACB@?AB@A@BDDDHIHJKJLLLLMKMMMMLMLMMLMMMOMMNNMMLNMMOMNLLLLNNMLLLKLKKKKKLJLKKJJNLKKJKLLIJLIKKMKMLNLMONLMMOMMONNNLLLMIJIHGGFHIGJIGJFHHGIIIJIJLJLNOOPQNMOOPMLMLKLLKLLKJJJJKIIHKIMJHIKIJHIIKJGHHHHIFDBEACAB@A@BABCFHHILJILKNKLNNLLKNMMLMMNLONMMKLNMNMMMMNMLKNMOMLNNMMLLLKLNJLLLKMLHLIKJIKJLJLJKKLLKLMLMMMNMMMQLONOOMNMJKKKHIIHIIIFIHHHIIHHIJIJKLMLNMNQOMONNONLLNMMKMKKKLKLKKJJKJMJKJJKLLKLIJLJIGGGEEFFCDDCBBA@BECCEFFHHJKILKLMMMLLMNMMMMNLMMLKMNMLNLMNLNLNMNLLMMLLNLLMJLLMLLKLLJLJLLKKKKJKKLMKLMKKNMNOKMMNQNOPOPNLOOMMLMKJJIHHIGIIIIJJKIIIIJKLLLMMNONOOPNPNNOKMLLNMMLKLLKKIIIKLMMNOMMKMONKLMMKJKHGIHEFFEDEDCCCECCEEGFHKHKJKMLLNLNMLMKLMOMMMNMKONMLMMMNKMNMNOMMMLMMMMMKLKLOLMLLKLKJKLKKIKKJKJKLKMMNMMLMNNMOPOPPROOPOMNMMLKHMIIIJJJJIIKJJJJJKIKKLLNNPPPOONNPNMONNNOLLMLJLJKKJJKLMLONMNLMQOMONMONNLJHIGFGFIFGEFEDDDCCEFGFIHIJKLLMNMMLNLMKLMOMMKMLMNONMLMOLMNLNLNMLMMKKNKMLLNLNKKNJKLMLKJJLNJLLKMJKKMLOLMNONONQPPOQNQPOPOMOOLNKKJJJIILKJIIJKIKLJJMNNLPOOPONOPNMNMMMMNMLKLNKLKKGLMKMMQOOQOPPPOQPPPOLLKIIGHHHHHIHFHDDDGDDHFGGIJJIKKMKMNMNMNNLNMLKLNMLKNLMMNNLMMKMNNMMLOMNKLONNNLLMLMLLNLKKLKLMKKNMMLIMKMMMMNNLPOQQOPQQOQNONMKMLKJKKJJKJKJJIJKKLLLMKKLMPLNPPOOONPNNLLLMLNKLMLJLJJLMMNPOQSQSQSQQPPQQPPQMKIHHIIKKIJIIJFGDDFEFGGIJJJJKLKLLLMLMMLMMLMMNMNMMLLMMLLMOMMKMMNPLKLMLMMLLNMNMMLNLKMKKMLMLLLMKLILLLNMLMNONOOQQOQPQPONPMOLNLKKJLJJJJIKJKLMLLLKLLNNNOMPMOPLPMPNONMLKKMKLLJLLILKNLNPRQSTUTRRSRRTSSPMMMKKJKHJJLKHIIGFEEDGEHGIJKKKMMLLLMNMNNMMMNLLLLKNNMNNLMLOLLMLLMMNNMONLMOMMNNNMMLNMNMLMMLLKKLJMLLLKMMMMMNMPOOQNPPQPQPPOOMNKKIJKJJJJILKKJLLLMMMMLONNOPPOMONOOMNMMLLMMMMKMLKLKMLLMQOPTSUUUSTSSRRRRPPNMKKHJJLLLMKJJHGHGFGEHIKJKLMLMMLLLNKMNLMOMLMMLNLLKLLMLMMMLMMNKNMLNMMMMMMNLNMKLLNMMMLLKLJLNLLMMIMKLLNNOMPPNOOQQQPQQNPONNNKJIIHKIJJJKMJLJMLKMOLMONNMOQNOLNNMONNLMKLLLKKLLNLMNMNMPRSTUSSTVSUTRSSRRQOLMKJOLMLKLLJJHIIGGHIIMKMLOLKLMMLNLLMLMLLLMLMJNLKLLMLLMLNLMLNLLMMLMMONNOLMMONMMNMMNMMNMNOONLKMLMJNMMNNONOPPQNPQQQPNNKMNIKKJIIIIIJLIKJLLMMNNMONPMOPNOONMNNONMMLJMMNLMMLMMOMOMOPSRSTUUTTTSTTSQRRQPPPMMNMNOMKNMJHHKIHIJJKLLMLKKLLMMKLLKKLLLMLLOLLMMMMLKNMMLLLMKNNMNONOPNLNMNLNNLNMMMLOMMMNONMLKMMMLNLNMOONOPQQORQQROONNNLKIIHHIEHJHLJILKLMLMOOMNPQOMOLONMLLLONLMOMMNMNLMOLNMPPQQQSSTUVUUTUSTRRRTRRPPPOMOOONNMMMMILJKJILLMNLLLMOMNNNNMMKLMLLKLMNLMNKLMLLLLLMMNNMONNOMMQMNNOOONONLLMMOOQOLLMMMLLMLLNMLNMMOMMOPPSPPPPPPNNLMKKHHIIHIIHJJJJKKONOLOONOMPNOLNMMLMLKLLNMMOMNKKLLLNONPPQSSTUVUUTUURURRTTRRRRQQOPQPNOOMMMLLKKKMLNMOMOONMKMLKLLLLJLJMMLKMLMKLMNMLKNMNMMMLNNOMNNMOMNNNOOONNPNNNLNNNNMPOLMLLNMLMKMNNMQNMQOPORQQONPLKJJIIGHHGHHHIIJKLMNPNOOOPOONOOMLMKLKLKKKLILMONJLLLNMOOQSUVSUTWVWWUSTRTRSQRUSQSOQRQQONMONLMLNLNNNNNQPPOPNMNLLKKMLMLLLMLLKMMLLKLNLLLLMMMNMLNNMNNNMOPNPONOONNPNOMOLNMLMLMMMNLMMJLMLLNNONNRNPQONOONLJIJIIFGHHHGIJJKJKLNPNQQPQPPONMLMLMLMLLLMKKNKJLKKMNNOPQSSUVVUUXXWVTUTRSTRTUTURRSRPQRORMMNLKLLLNMONOPQPQOOOMMLLLMMLKMLLLNNLKKLKKLMMMMNMMNMLNOQNNPMNMNOOOOONOONNONOMLONLOMMNMLNLMMLKOLPOPOOOQPNNKKLKJJHHGHGFHIIKJJKMMMOOPNQPPPOOLMMLLKMLIKLIKKJKLLMLLOPQUTUVWWXYYXWXWUSSQRSRTTSSSRRQQQONOMLMNLMMMMOOQPRSQPPONLLMKLLMMMLNLKNOMLLLLLMMMKMLMNNNNONONNOOMNMOOPNPNNQNPNOMMNMMLNNMMMLMLNMNLMNMONPNOOMNLKLJIHGHEGHGHGKHJLLNMNNNQPPPONOMKNMLMJKKKLJLLKMJNJJKNMQQUTUXWWWWXXYWWTURVQQSTSQSQSPRONPONKMMKJLMMMPPRPQROPNNMNNMMKKNLKLKLKNKMNLMOMMMNNONNLNNMNMPNPMPOPNONQPOQPOPOMOPONNOMOONNMNNLMMLLNPMMOPOONNNKKJKIIGGGFHGHJLJJKLMMNNONPPQPNNOKLKMKKKJKJJJJJJNLLMMLNPPSWXXXXZYXXYYVVUUTRSRRQSRQQOQONNNNMLKMLKMMLMNQNONNOOKNMMKLLLKLMMLMMKMLKLMMMMKMMKNONNMNNNMNNOMOPPOOOOPPMONPNNNOOMMMONNNLKOLMLNMMLMNLMNLMMKLKKJIIIHHGHGJJHJJKLMMOONQPMPONNNMLKLJKJKJJJKLJKLNNLMMMNQSUXXY[YZYXXZXWWTURSQQRRPONPMNLNKMLLMMKKLMLMLNOPNOONMNNMMLKMKLLNLLLKMLKKLNLLMKMMLMMLNPNMNNPNOOPOONPONOONPPNPQNNOMNNMOLNMMMMOMMNNLNONMJLLKMJJJKHIJIKIKIJJLLMLMLMMNNONOONNMMMLJLJIHJIIKLLLJMJKLMOOPTVYZZY\XYYZXYZXUSSRPPMMNOMMMLNKKLLLLKMLLMJMNKLMNNMMLLKLMMKJLLNJKMLMJLKNMMMLLMLLNNNMOOMNOQPPNPOPOOQPOOPPNQMONOOPPNMNMMMMOO