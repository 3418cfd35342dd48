P5
256 64
255
MLLLLKLLLLLLKLLKKJJJIJJIIJIKKKLLMMNNNNOONONOOMMLLLKJJJIJIIJJKLLKLLLNNPSTUXWYZZYY[ZYYWXWUSRPONMMMLLLLLKKKLKLLLLLLKKJKJJKLLLLLLKMKKLLLLMLLMMLKLJJHIGHIIJKMOPSTTVWWXVXWUUTSRONOOPQRRUVUVUURQQPNNNMMMNMMNNMMNMOMMMNNNONOONOOONNNONNNMLNNNNMMMMMMMMMMLLLKKLLKLKLLLKLKMKLKLLKKKKKKKJJJJKIKKIJKKKJMMMMLMLNMMMNNOOOONMLLKKJIIHJIJJILMLLKMMMOOPRTUWXYYZYZZYZZYXWTTQOMNLLKKLLMKJKJJKLLKLLLKKJIIJIJKKKKKLLMLLMLLMLMLMMJKJJIIHHHJJKMOQRSUVWXXXWWVUTRPOMOOPOQSRUUUTSRRPPOOMNMLMMNLMMOMMNNNMMNNNNNNNMNNNNONNNNNMMNONMMNMMLMMLLLLLLKKLLMLLLKLLKLLKKLKJJKJIJJJJJJKJKJJKLLLMMLMNMNLMLLMMNMNNNNMMLKJJJIHHIIJKJKKKLKLMMOPPSUXXXYYYYYZYYYWVTRQNLMKKKJKKKKLKJJKLLMMKKKKIHGHHIJJKKKLLLMKLLLMMMMLLLKJJJIHHGHJKLOQSTVUWWWWWVVUTRPNNNNMPPRRSTTTRRQPONNMNMMMLMNMNNNNMNNOMNNOMNNNNNMONMMNNNNNNNMMMLMMLLMLLLLLLKKKKLKKKLLLLKKLKJKKKJIIIHIIIIIIJJJLLKMMNNNMNMMLMKLLLMLMMLLMKLJJIHHIIHIJJKKKKLLLLMNPRSVVWYXYXXYXXYWWUTQPMLLJJIJJKJKJJKKLKLKLKKJIIHHHHGIIKJKKLMMLMLLMLLLLMLKJKIHHHIIJKLNPRTTUWWVWWVUTRQQNMNNMNPQRRSSSRRPOONNMNMLNMMNMNMMNNNMMNNNOOONOMNNNONOMMMNLMOMNMLLMMKLLLLLLKKLMLKLLLLLMLKKKKKKJJIIHHGHIIHIJIJJKLLMLNNNNNMMMLKKLKLLKLMLLLKKIIHHHHIHJJKKKLLMMMMOPQSTVVXXWXWVXWVWVUSQNMKJIIIIJKJJLKJKKLLLLLKKIIHGHGHIIKKKLKLMLKMMMMLLLLLKJJIIGHHGJKLONPRTTUVVVVUUSRQPNNNNNOOPPQQRQRPOOMMNLMMMMMMMMMMLMMOMNNNMNMNMNMMNNLNMMMNNNMMMMMMLMMLMKLKMLLKLLKLKKLKKLMLLKKKJJIIHGHGHIHHIJJJJKLLMMMNMNMMMLKKJJJJLKLLKJJJIHIHGGHHIHKKKLLLLKMMNOQSSTVUVVUVVVVUTTRQOMKKJHHHIJJJLKLLKKKLMLLMKJJHIHIIJJJKLLLLKLLLLLMLMLLLKJIHHFGGGIJLMNPQRTTTUUUUTSSQQPOONNOPOPPQQPPONNMMMMLNMNMLMLMMMMNNNMMNNMMMMMNMNNNNMNMMNMNMNLMMMMMLLMLKLLLKLKLKKLJLLLLLKKKKJJIIHHGGHGHHIIIKKKLLLMMNMMMMKKJKJJHIJKJLKKJJHHHHGGGHHHKJKKKKKLMMNOQRRTSTTTSUTSSRRRPONKIIGFGGHIJLLLLLLLLLLLLLLKKJIJJKJLLKLKLMLLLLMMLKLMKLKKIIHHHGGIIIJMOOPQSRSTTTTSRRQPOOOOOOOPPQPOOMNNLLMMMLLMMNMMMMLNMNMMMNMMNNNMNNNMNMNMMMMLNMMNLMLNLMLLLLKLKLLKLLLLLLLLMKLKKJJIHHHHFGGGHJJIIJKKKKMMNMMLLLKJJIHIHIIJJKJIJIHGGGFGGHHIIKJKKKLLMMNNOPQRRSRRRRRPPPONMLJIHGFEFHIIJLMLLLLKKLLMLMMLMLLLLLLLLKLLMMKLLLMLLKLLLKKKIHIGGGHHJJLMMNOPPQRSTSSSRRQQPPPPOOPOOPONPNMMMMNLMLLMMMMLNMMMNLMMNNMNMMMMNMMNMNMMLLMMMMNLMMMLLLLLMKKKLLLMLMLKKLLLLLKLKJKJJIIHHHHGHHHIIJJJKLLLLLLLLKJHIIHHHHIIIIJIIHGHGFEFGGHIIJJJKLLLLNNNOPOOPQPPPPNMMMLKKIHGFEEEEGIJKMMMNLLLLKLLNNONNONNNNMMNLLLMLKLLLMLLMLLLJKIJIHHHHHGIIJJLMMNOPPRSRSSSSRSRQPQPPPPPNNNLMNMLLLLMMMMMLNLLMNMMMMNKMNNNNMMMMMMMMLMMMNNMLMMLMLMLLLLLKKKKLMKKLKKLKLLLMLKKKJIJIIHHHGIIIIHIJJJJJLLKKLJJJIIGIFGGGGIJIIHHGGGGFFFFHHIIJKJJKLLLNNNMMNOOONMMMLJJJJIHGGFEDEEEFHJLMNNMMMLLLLMNNNOPPPQONNMNMMLLLLLMLLLLLLJKKJKIIHHGHHHIIIJKLKLMMPQQRSRSSTSSRRQQQQPPNNMMMLLLKKLLLNKMMMMMNMMMMMNMLMMNMMMNLMMNMMNMMMLMLMMLLLLLMLLLLKLLLKLKLKLLLLLLLLLKLJKJJJIIIHHGHIJIIJIJKKJJJJJIIGGFFFGFGHHHHHHGGFEEEGFFFGHIJJKKKKKLLMLLLLMMLLLKJIIHHGGFFEDDDEEFGHJLMOONMLLKMMNOPPRRRSRQQPPMLMLMLLLLLMLLLKJJKJIIIHHHIHIJJJIIJKLLLNOPQRSSSSTSSRRQPQOONMMLLLLKLLLMLLLMKMLMMMMLMLMMMMMMMMLLMMMMMLLMMLMMLMLMLLMMLKLLLLLKKKMLLLKLMKLLMLKKKKJKKIJIJIIJHIJJIIHIJIIIIHHIGGGGFEFGGHGIIIHGGFFFEEFFGHHIJIKKLMLLKLLLMLLKKKJIHGEGFEEECCDDDCEFGIJMMOOONMKLLMNOPQRTSTTSRQPNMMMLLMLLLMKLLKKJJJJIHIIIIIIJJIIJKIJKMNOPQRRSSTUSSSRRPQOOMMLLLLLKLLLMLLMMMLMLMMMMMLMNMLLMLMNMMLMLMMMMMMMLMLLLMLLMMLKLLLLLMLLMLLLLLKLLLMLLKKKKKJKJJIJIIIIIJIIJIHHHGFGGFEFGGFGHHGHHHHHHFGFFFEEEFGIIIJKLLLLLLLLLKKKKKJIHGFEEDDDDDDDDCDFGHILLMPNOMNLKLMNOQSRTTUTTRQQNMMMLMLLLKLKLLKKKJJJJKIKJJJJKJJJJIJJLKMMOQPRRRTTSSSQQQPONNMLLLLLMLMLLLLMMLLKMLLMLMMMLLLMLMLLMLMMMMLMMMLMLLMLLLMMLLMLKLLKLKKLLKLLMKLLLKMLKLKLLKKKJKKJKJKJJJJIHGHGHFFFGFFFFEGGGHGHHHIHHFFFFEEFFFGHIJKKKLKKMKLLKKLKKKJIHGFDECDCDCCEDEEFFHKKMMNMNMMLLLMNPRTUVUUTURQPNNMLKKLLLLLKKKKLKJJJJKKKKKKKKKLJJJJKKLMMOPQRQQSTSRRQRQOOMNMNMLLLLLLLLLLLMMLLMMMLMMMLLMLLMMLMLLMMMLMLMLLMMMLLMLLLLLMKLLLLKLLKLKKLKLLLMLKLLMLLKLLLKLKKKKKKKJIIHGHGFFEEEEFFFGGGHHHIIHHGGFGFFGEEFGHHIJKKKLLKLLKLLLLLKKKIIGFDDDCDEDDEDEFFHIJJLLMMMKLKKKLMPQSVUVVTTRROONMLMMLLLKLKKKKKJKJKKKLMMMMMMMKLKLJJKKMMMPPPQQRRRSRQQQPOOMNNMMMMMMMMLLLLLMMMMLMMLMMMMMMLMMMLMLMMMLMLLMLMMLLLMLLMLLMLKMMLMKLLKLLLLMLMLLMKLLLMLLLLLLLLLLKKKJJIHHGFEFEEDFFGEGGGHHHHIIHHGGFGGFFFFGGHIIJKKLKLLLLKMMLLLKJJIHFEDDDDDEEEFFFHHHIJJKJKKKJJJKKMPRRVUUUUTRQPNMMMLMLLKLKLKKLJKKKLLLMNNNOONNMMLLLLLLLLMNOPPPQQRQQPPPPOONNNNOMNNMMLMLLMMLMLMLLLMMMLMLLMMLLLLLLLLMLLMMLMLLMMLMLLLLLLLLMLLKKKLLLMLLLLMLMLMMLMLMMMLMMMLKLLKJJIHGFEEDDDEEFFFGHGIHIIHHIHGGGFFEFFGGHIIJJJKLKLKKLLMMNMMMMLJHHGEEEEEFFGHGGGHGHIHIHIIIIJIKKMOQRTUVVTSSPONMLMLLLLKKKLLKKKLLLKLOMOOQOPPONNMMLLLLKMMMMNNOPOPPPQPOOOOPPONONNNLMLNMMMLLLLLLMLLLLMLMMKLLLMLLLMMMNMKLMMMLLLLLLLMMLLLLLLMLLLLLLLMMMLLKLMLMMMMMNNONNNLMLLKKIIHHFFDDDEDEEFGGHIIIIHJJHHGGGFFGFFFGGIJIJKMKKLLLMLMNNONNMLLJHHGGGFFHGGFHHGGGFFGGGHGHHJIJKMNQRTTUSSRRONMNMMMKKLKLLLJKKJKLMMONOPQQQQQPOOOMNMLMLMLMMMNNNNOOOOOOPPPPPPPOONNNNMMLMLMLLMMLLLLLLLMLMMLLMMMMMLMKMLMMNLMMLNMLLMLLLMLLMLMLLMLLLLLKLLLLLLMMMMNMMNONNMNMLLLKKIGGFFFEDEFEGGHHIIJJIJIIHGHGFGFFGHGHHIJJKKLLLLMMMNNNOOPOOLLKJIGHGFFGIHHGIGGGFEEFEGFHGHIKKMNQRRSTTRQRPOMMMMLMLKKKKKKJJJLKLMMOPQRRRRQQPPPONMMKKMKLLKMLMNMNNOOOPPPQPPPOONMMMMLMLLMMLLMLLLLMMMMLLMLLLLMLLLMMLKMMMMMLLMMLNMLLLLMLLMMLMMMLLLLMLLLMLLNLMNNNOONONMLNLLKJJJIHGFEEEFEFGHHIIJJJJJIHHHHHGFGFFGFHHIIJJKKKLLLLLMNOOPPPOOMLJIHHHHGHGGIHHGHFEDCDEEGFGGJJKMNORSSSTSQQOOMMLLLLLKLLKKKJKKKKLNNPPQQSRSRSRQPONNNMLLMKKKMLLLNMLMNOOPQQQPPOPNNMMMLLLLLLLLMLLMLLLLLMMLLLMLMMMLLLMMMMLMLMLMMMMMMLMMMLMMLLMMLMLLMLLLMLLMMMMNONOOOMMNNNLLKJKHIHHGFFFFFHIIIJKKKKKKIIIHHHHHGGHGGHIIIJJKKLLMKLMOONNQOONNNLKJJIHHGHGHHHHGFEDCCCCCEFHHIJLKOOQQSRSQQQONOLLMLMLLLKLKJKKKKLLMMPPQSRSSRSRQPPNMMLKJKJJKKJKLKMLLMNNOPPQPQPOONNNMLMLLLMMLLMMKKKLLLMLLMLMMLLLLMMLLMLMLLNMMMMNMMLMLMMMMLMMMMLMLLLKLLLLMLMMMNNONNMNMNLKKKJJIHHGGFGFFHHJJKLKLLLLKJJIIHFHGFGGGGHHIJJLJKKLKLMLNMMNNPNNNMLKKIIIJHHHHHGGGFEDDBCCDEGHIIKMMNPQRRSSSRPPNOMMMMKMKLKKKJJJKKKLNNNPOQQRRSSSRRPPMNLKKJJJJJKKJKKLKLMMNOPPPPPONONLLMLMKMMLLMLLMMLMMLLLKKLMLLMMMLMLMMMMLMMMMMMMMNMLMMMMLMLMNMMLMMLLLMLLMMLMNNNNNONMNLLKJJIIIIHGHFGGHIIJKLLLLLMMKJJIIHHGGGHGFGHHHIJKJKKKLLLMMNMMNNNMMLLKKKIIIHGGGGGHGGEDDCDDEFGHJJKMLOQQSSSSSQQPONMMMLLLLKKJIKKJJKKJLLNNOPPQRRRSSQPNNMMKJKJJJIKJIJIKKLMMOOQPOOPONMMMLLLLKLLLMMMLLLMLLLMLLLMMLLMMNMMMLMMLMMMMNMNNLMLMMMMMMMMMMNMLMMMLLLMNLLMMMMNMMNNMMMJJJIJIIHGGFGGHIIIKLMMNMMMMLKIIJHHGHFGGFFGIIIJJKLKKLLLMLLMMLMLKKKKKKJKJIIHHFFGGEFEEDCEDFGHJJKLMNPQRTTUTTSQPONMMLLMLKKKKJJJIKIIJJKLLNOPQPQQQRQQONMMLJJJJJIJIJIIIKKLLMOOPOOOONNMMMMLLLLMLLMMKLLLMLLLLLMMMMMMMMMNLLLMMLNNMNNMMMMNNLMNMNMMMNMLMMMLLMMLKLMLMMLMNMMMLLKJJJIHIGHHGGHGIIIKLLOONONNLLKJJHHGHGGFGGGHHIJIJKKLLLKKKMKKJJJKJKKKKKKJIIIHHGFGFFEFEDDEFEIHJMNMMOPRTTTUUTSRPPOLMLMLLLLKJKJJIIIJIIJKJMMNOOOQPQQPONMLLKIJJIIIIHHIIIJKLMONONPNNMMLMMMLMLMLMMLLLLLMLLMMMLMMMMMNLLMMMLMMLMNNNNNNNNNNNNMNMMMNMLLMMMMMMNLKLLMLMNNLLLLLLJIJIHIGHIFGHHIHIJKLLMOPOONNNLLJIHHGGGFFFGGHHIJJJKLKLMLKKKJKKIIIJJJLLKLKJJJHHGGGEFEEEFEEGFHIKLNNOPPRSTUUVTTRQPNNMMMLKKJKLJIIIIIHHIIIJKKMNNPOQPQPPNMMLKKJIHIJHHHGGIHJKLMONNNNNMMLLLNLLLLLMLMMLLKMLLMKLLMLMLMLNNMMMMMMNNMNMNMNNMNNNNMNNNMNMMMMMMMNMMMMKMLMMMMLMMKKJJJIIGGHGGGHGGIHIJKLMNNOOPPNNLKKJIHFGGGFGGHHJIKJKKKLLLLMLKJJIHIHIIJKLLLLLKJHHGGGFFGFEEFFGHHIJLNNOOQQTUVXVVUTRPOOMLMLKKLKJKIJIHHHGGHIHIJKMMOPPQQQPNMLLKJJHIIIFGHFGGHJKKMMNNNMMLLLLLLLMMMLLLMLLLLLLMMMLLLMMLLMMLMMMNNMNNNNNNONNNNNMMNNNNNMMNMMMMMMMMMLMLLMMLLLLLKLJIIHHHGGFFGFGGGHIJKKMNPOPOPNMMKKJIHHGGGGGGGHHIIJKKKKLLLLKKIIIHHHGIJKLMMMLLKJIHHFGGGGFFFFHHIJLMMMOPQRTUWWWVUSRQONLMLLKLLLJKJIHIGGFGGGHHIJLMOOPPPQPPMMKLJIIHHHGFFFFFGHIJKMLLLLMLLLMKMLLLLMMMMLMLLMMMLLMLMMLLMNMMMNMNMNMNNNNONNNNNNNNNNNNONNMMMMMMMMMMMKLLKLLKKKKJKJIJHGEGFEFEEFFGHHIJMNNOPPPNNNMKKIHHGHHGGHIHIIIJJKJLLLKLLKIIHGGGHHIJLLMNNMMLKJIIHGGGFFFGGGHHJKLMNOQRSTUVWXWVTQQONNMLKLLLKKJJIIIGGFFFGGHJJKNNNQQQQPNNMKLKJJHGGEFEFEFGFIJJKKKMKLKLKLKLMLLMLLLLLLLMMLMLMLLLLMLMNNMNMNNNNMONNNNONONONNNPNNNNNONMMNLMMMMMMLLKMLLLJJKKIJIHHGFEDEEEEEFFHHIJKMNPPPOOOMLLJIIHHGGGGHHIHIIIKKKLKLLKLJKIIGGGGHIJLMNOOPOMLLJIIGGGGGGFGGGHIIKLMNOQRSUVXWWVTRQONLLLLLLLJKKJIHHGFFGGFHHILMNOPOQQQPPONMKKJHHGHEEEDDEEFGHIJKKJKJKKKKKLLKLLLMKMLMLMLMLMLMMMNLMNMNNNNNNMNNNOPMOOOONNOOOOONONOONMMMNMMMMMNLLLLLLLLKKJJJHHHFEFDEDDEDFFGGIKKLNOOPNONLLKJIHHIGGHHHHIIIJJJJKKKLKKLLJJIGGGGGHJKMNNPOOOMLKJIHHHGGFFGHGGIIJKLMOPQTTVWVUUTRPOONNMKLMLKLKJJHHHGIGGGHJKMMNPQRRSQQPOOMLJJIHGFEDCDECDFGGHIIIIIJJKKKKLLLMMMMLMLMMLLMMMLMMMMMMNNNNNNNONOPNOOONOOOPPOPOONNNNNNNOMMNMMMMNMLKLMKLLKKKKJIIIGGEEDCDCCDEEFFHIJKMMONOMMMLKIIHHHGHHHHIJIIJJKKKLMLLKLKJJIGGFFGHJKMNPPPPOONLKIHHHFHGGEFFGHHIJJMNOPRSUVVTUSRPOMLLLKLKLLLKKIIIIHGHGIJJKMNOQRRRRPQQPNNLKJHHGFECDDCCDDEFGGHIHHIJJKKLLLLLLMKMMLLLMLMMMNMMMLNMMMMMNMOONONNOOOPPONPONOONOOPNNNNONMNLMMMNMKLKLKKKKLJKJHHHFFFFECDCDDEEFFGHJJKLMNNMMLKJIIHHGGHGHIIJIJKKKKKLKKKLJJKIIGGFFFHJKMPOQQQPNMLKJIHHHGGGGGHGHHIIKLLNPQRSTTTRQPOOMLLMLMLKMKLKKJJJIIIHKKMMNPQQRSSSRRQPNNNLJHHFDECDDBCCCDEEFGGFHHIKKKKMLNNLMLMMLMLMLMLMMNMMNMMMNNNONONOOPNOPOPOPONPOOOPONOOOONMNNNNLMMMMMKJKKKKKJJKIIIHGGFEEDCEBCCEEEFHHJKLLLMMMLJIIHHHHHHHJHIKJJKKKLKLKKKKKKJIIGFEFFGIKMOPQQQOONLKKIIGHGHGIGGFGIHHIJKLNORSSTRRQOOMNLLMLKLMLLMKKKLKJJJKLLMPPPRSSTTUSRQQOMMLKIHGFECCCBCBCCCDEEFFGHHIJLLKLLMLLLLMMMMMMMMMMMNNNNMMNMNNMNOONOOOPOOOOOPPOPPPONONOONNNNNMLNMNMLLLLKKKKKKJJIIIHFGEDCDCDCCDDDFGHIJKKLKKKJJJHHHGHIIHIIJJKKLKLKKKLLLKJKJIIGFEEFGIKLNOQPQPNOMKJIIIHHGIHHHHGHGGHHKLMOOQQQQQONONLMLMKLLLLLMLLLLLKLLNNNOPQSSSTSTTSTRQPOMMKJIHFDECCBACCCCCCCCFFHHIJKKMLMLLLMMLMMMMMLNMMNMNMNNMNONNOOPONOPNPOPOPOPOPOPPONOPOONOONNNMNLMMLKLMLLLKJKJJJIJGGGEDDDDCDCDDEFFGIIJLKKKJJJHHHGHGIHIJIJKKJLLMLKLMLLKKKJIHFEEEDGGIKNOPQQPOLMJJIHIIIHHIIHGHFGGGGHJLMNPQQPOONNMMMLLLLLLMMLMMNMMMNNNOPPPQRSSTUTSTRQPONNLLJIHGEDDEDCCCCACCCCDFGHHJJJLLKLMMMMLLLLMMMMMMNMNNNNNNNOOOONOOOOOPPOPPOPPPPPOPOPPNNONNONNMMNNNLLKLKKKJJJKJJJIHGGFFDEDDDCDDCEFGGHJKJJJJIHHGGHGHHIIJKJKKLLLLLKKLKKLKKKIHFFDEEEGHKMOOPPPNLLKKHIIHIJIIIHHGFFEEFGHJKMNOOONNNMMLLMLLLMLMMMMMMMNNOOOPQQRRSSSUSTUSSQOPOMMLIIHHGGFFEDDCCCBBBBDFGHHIKLLLMMLLMMLMMNMMMMMMMMNMNONMNNNNOPPOOOOOOPOPQPPPPOPPNPONONNNNNMMMMLMLLLLLLLLLJKJJJIIIHGFEEEDDDDCDEEGGHIHJJIIIIHGGFHHHIJKKKLMLLKLMLLMLKKLKJIGGFDDDEFHILNONOMMMLJIIIHIIIJIIHHGEEDEDEGHKKLNMNNLMMLLMLLMMLLMMNMMNONPPPQRQQRRSSTSTTSRQQPOOMMLKKIIHGFFFEEDDCCBCCDDFHJKJKMMLMMLMMNMLMMMNOMMNNNMNMNNOONNOOOOOOOPPPPPPPPPOOQOOONOONONOMMMMNNLLLLKLLKLKJJJJJJIJHHGFFEDCDEDEDFFGHIIIIIIGGGHHFGGHIKKLNLLMMMMLLLMKKLLJJIHGFDDDEFGJLMMNMMLMJIIHHHHHIIHHGFFEDCCDDEGHJJKLLMLMLLLMMLLLLLMNNMNOPOPQQQRRQRQQSSSRSRRPQONNMLLLKKJIIIIIHGEDEDCCDDFGGHJKLLMLLMMOLMMMMNNMNMNMNMNMNNNNNNOOPOOPOPPOOPPPPPPPPPOPOOPONNOOMMMNMMMLLLKKKJJKKJKKJJJHIHHHGFEEDEDEEEFGGIGIHIHHGGFGGGIIIKLLMMLNMMMLMLMLLLJJJHHGFFDFFFGHJLMLMMKKJIHHHHIHGGGGGEDDCBBCBEGFIJJLKLLLKKKLLMLMLMMMMNNOPPPRRQRRRRQQQRRQQQPQONNMNLLLLLKKKLKJIHGFEDDDDDFFHHJKMLMLMMMMLNMMMNMMLMNNMMNMNNONOOOOQPOOOOPPQPPOPPPOOOPPOPONOOONNMNMNMMLLLLLJKKLLJJKLJJJIIIHHFFEFEDEEEFGHHIGIGHGGGGGGGIJKLLLMNNNMMMMMMMKKLKKJJIHGFFFEFGHJJKKLLKJIIHHHGGGGGGFFECBAABBBCDFGIIKKKLKKMLLLKMLMLLNNNNPQPPRRSRPRPPPQPPQPOPONMMLLLKKLLLMMMMKLKHHGEDDDFFFHIIKLKLKMMMNMMMMMMMMNNMNNONNNNNONNOPPPPOPPOPOQPOPPOOOOOPONOONMONMNMMMLLLLKLKKKKKKJJKKKKKIIIIHGHFFEDDEFFGGHGHHGGFGGFGGIJIKLLNNNNNONLMLMMLMKLLKIJHGGGFGGIHIJIJJJIJIIHHGGGGGFEECCCCABAABBDFGHHJILKKKLKKLLLLLLLNOONPPQQRQQRPQPOOOONOONNMLLLJKLKLLNMNOONOLLJHIFEFFFFFHHKJLLLLMMMMMMMLMNMMMNOONNNNPNONNNNOOOPOPPPPPQOPPOOPOPPPOOONNNNNMNNMNMLLKLLKKKKKLKKLLKKKKLKJJIGGGEFEFFGFHGHHHGGFFGFHGGHKKMNOOOMNONMMMLLLLLLLLKJJHGGGGGHIIHIJJJJIHHIGHHFEFEEDECCBA@A@@ABDEGGIJKKLKKLLLLMMMMLLMONOPPQQPPQPONNNMNNNMMMLMLKKKJJKLNMOOQQPOMKJIHFEDFFGIIJKKLLLLMMNNNMMMMNNMNNNNNONNONNONNOOOPPPPPPOPOPPPPPPOPOOONONMNNNNNMMLMKLLKKKLKKKKKLLMLLMKKKJJIHIFFEFFHFHIIHHHGGFFGGHIJJLMNNPOOOONMNNMMMLLLKKJKIIIHHGHIHIIJIJIHIHIGFGGGGFEEDCBAAA@@@AABCDGHIIJJKKKLLLLKMMLLMNNOOPQPQQPOONMMLLLLLLMLLLKKJKIKKLMMPQQQQPPMKIHGGFFFHHJKLLLMLMLMLMOMNONNMNNOONNNNOOPOPONPOOOPNPOOPPPOOPOOOOOOOOOONNNNNMNMMMMLKLLLLLLLMMLKMMMMMMLKLKIIHGGGGGHGHHHIGHGGFGGHIJKKLNOOPOQONNNMNMKLLKLLKKLKIIHHIIIJIHJJJHIIIIHIHGGFGEEDCCBAB@@@@BADEFGHIJJKKLLLMLLKLLMMMOONOPPOOPPNNMMLKKLKKLLKKJJJJJJJLMNOPRQSPPNMJIGGFGGGIJKJKLMLLMMLNONMNNNONNNNOONOONNOOPOOPNOOPPPPPPPOPOPOPOONOOONONNNNNMMMNMMLLMMLMLLMMNNNONNNNNMLKJJIHHGHHGHHHIHIHHHHGGHIJKLNMNQPOPOOONMMLLLMLKKLKKKJJJJJJJKJKKJJJKJJJJIIIHGGFEDDCCCBAACAABBEFFGIIIJKLLKLMMLMLMMMMNOOOOQOOONMMLKLJJKJKKKJIJIIJIKKLMOPQRRRPOLKIHGFGHHHIKKJMLMMMLNMMMNNMNMNNNNNOONNNONOOPOOOPPPPOPPOOOOOOPOOOONNNNNNOMMLLMMMLMMLLLMMMMMONNNOONOONNMLLJKJIHHHHIHIHHHHIHHHIIJJKLMOPPOPOPNNNNMMMMLLKKLLJJJJJJIJKLLLKLLKJJLKLKJJIHGFFEEEDDDCBBBBBCDEEFHIJJKKJKLLLLMLMMMMNOOOPOPNMLMLKKKKJKKKJKJJIIJJIIKLMNPQRPPOOLLIHHGFGIIIJKLMMMMMMNMNMNNMNMNOONNNNONONONOOPPOPPOOOOPNNOPNPOOONNNOOMMNMNMNNMLLMLLLLMMMMMNOOPOPPPOOONNMMKJKJIIHIIIIIIIIIIIHIJJLLMNOPOPPPPONNNNMLLLLLKLLKKJJKJKKLLMMMMMNLMLMMLLLJJGHFEFFFEDDDCDCCDDFGGHHIJLKKLLKLLMLLLMMNNNNNOONMLLLKKKJKJLLKKKKJJIIIIJLKLNPPPOONLLJHHHGHHIJKLKLMMLLNMNONMNNNNNOOOOOONNNOOPNOOPONOOOOPPOOOOOOONNONNNMNMMMMNMLNMNMLLMLLMNNNOOOPPQPPQOPOONMLKJIJIIIJHJIIJIIJJJJJKLLMOOPPPOPPNONMMLMMMLLLKKLKJJKKLLNNOOOONNNONNNNMLJIIHFGGFGGGGEEEDCEDEFFHIHJJKKLKLLKLLMMMNNNONNNNMMLLLLKLLKKKLLJKKJIIIIHJKKLMNONOOLLKIIHIHIIJJKLLLMMMMMNMNNNMONONNNOONOOOPPNOOPOOPOPOOOOOOOOONNOONNNNNMNNMLMMMLMLLLLLMMNNNNOOPPPQQQQPPPOPONLLKKJJIJKJJJIJJJJKLKKMLMONOPOPPQNNMNNLMLLMLLKLLKKLJLLLNOPOQQQPOPPOPOOONLLIIHHGIHHHHGFFEEEEEEFGHIIJJKLLMLLLLMMLMMNMOMNNNMMLJKLKKKKLKKKKKIIIHHIHIKKKMNLLLLJLJHIHIIJJJKKLMLMNMMMNNNNNNMNOOOONOONOPPOPONPPOONPOONOONPNNNOONNNMNNNNLLMMLMLMLMLLMLMMOOOPQPQQQRQRQPPOOMLKKLJIJJJJJJJKJLLKKLNMNNNOOOPPPOOONNMMLLLMLLLLKKKKKLMNOOQQRRRRQRRQQQQOOMLJIIIIJIIJIHGFGEEEEFFGIIJKKKJLKLLMLLMMMMMNNNNNLLMLLLLLLKLMLLLLJKJIIIHIHJJJJLLMLLLJJIIIHIJKKLKLLMMNMNNMMNNNNONOMONNOONONPPOOOOOOOOOPOPPOOOOONMNNNNNNMLLMNLLLLMLLMMMLMLNNOPPPQPQQRQQPPOONMMJJJJJKJJJJKKKKLLLMMNMNNONOOOOPOOONMMLLLLLLLKLLKKKLMNNOQSSSRRSSRRRRRRQPNMKJKIJKJKKJIHGFFEFGFGHHIJLLLLLLLLMLKMMMNNMNNMNMLLMLKKKKLLMMMMLJKJIIIHHIJJKKKKKLKKJJKJIJJKKLLLLMMNMMMMNONNONOOOOOOOONPOOOPOOPPOOOOOPONNOONOONONOMMOMMNLMLLMMMLLLMLMMMMNOOPPQQRQRRQQOPNNMLKLJJJJIJJKJKKKLMNMLMNNNNNOOOPOONOOMNMMMLLLMLKLLLKMMMNOPQSSSTSTSSRSSTRPPNMMKKKKKKKKJIIGGHGFGGIIIKJJLKKLLKLLMLLMMNNNMMMMMMLLKLKLLKLMMMMLLKKJIIIIHIJJJKKKLLKKKKJJJLKKKLLLLMMMNNNMNNNOONNNNNOOPNOOOOOONOONNPONOOONOOOONNNNMMMMMMMMMLMMLLMLLLLMMMONNOPPPQRRQQQOPNOMLLKKJIIIIJKKJKLKMMMONNNNNOOONNPOONMNNLLMLKMKLLMLMMMONNOPQRTTTTSTTSSSSSRQPONNLLKMLMLLKJJHIGHHHIIJJLLLLLKLLLLKKMMMLMMMMMNLMMLKJJJKKLMLNNNLMLKKJJJJJKJKKLLKLLMLLMLKLMLLLLLMMMMMMNMNMNONNNOOOOOONNNNPPPOPOQOPPOOOOOOONNONNMMMMMLMMMMLMLLMLLLLKMMLNMONPPQQQPRQPPOOMMLLJJIIIIIJIKKKLLMNNNNNNNNNNOOOOOOONNNNLMLLLMLKLMMMMNOOQQRRSSUTTTTTSRSSTQQQPNNNMMLNNLLKJJIJIIJIJLLLLLMLLKLKLLLMLMMLNNMMMMMMLKKJKKKKLLMMNOOMMMLLLKKKKLKLKLMMMNMMMMMMLLLMNMMNNLNMMNNNNNNMMONOONOOOPOOOOPNOOOOOONNOONONNNNMNNMNMNLMKLKLLLLLMLLLMLMMNNOOOPQQQQOQPMNMLKJIHIHHIIIJJKLLMMNNNOOOOONONMMNMMNNMMMMMLMLLKLMMLNNPOQQRRTSTUTTTTTTSTSSQRPPPOPNONNNMMLKJKJJJJKLMLMMNNMLLKLLLLLMMMLMMMMMNMLLKLKJJKJLMNOOOOOOMNMNLLNMLMNMONNOPNOOOONONNMMMLMNMMLMNMNMOOMONNOOOOOOOOOPOOONONOOOPPNNNONNNMNLMMLMMLLLLLLLLMKLLLLLLLNMNNOPPQQPQQONMLKJIHHHGGHGHHIJLLMMMOOQOPOOOOONMNMMMMMLLLLLKLMLMMMMMOOPRRSSTTTUVVUUSUSSSTSSQRPPPOOOOONMMLLKKKKKLMNMNNNMMMMMLLKLLLLLLMMMMMMLMLKKKIIHIKKLNOPPPPPPPONNNNNNNNNOOPPQPQQPQPPONMNNMMNMLMNNNMNMONNNNNOONPOPNPPNOPOOOONOOONMOONNMNNMNLNLMLLLLMLLLLLLLLLLMNNNOPOPQQPQPOOMMKJJHHFGGFGHHGJJLLNNOOPOPOPPONONMLNLMLKLLKLKLLMLMMNMPPPRSTTUUVVVVUUUUSSRSRSSSRRQPPPPOONNMKKLKLLNLNNOPPONNMNMMMMLLLMLLMMNMMLLLKJJHIJIIJKMNNOPQQRRRRQPPPPPOPPPPQRRRRSSRRQPNONNMMNNNNNNNNNONOOOONOONOOONOOOOOOPPOOOPOOONNNNMMMNMMMMLMLLLLLLLKLLKKLLLLNMOOPPPPPPQOMMLKIHGHGEFGFGHHIJLLNNPPOPPPPPOONNMLLJLKKLKLLLLLKLMLMNPPQSTVVWVVWVWVUTSTRSSRSTSRRRPQPPONONNMMKMLNMNNPPPQPONNMMLMLLLMLMMMMMMMMMLJIHHHHHIJKLNOPRRSSSRSTRRQQPPPQQQRRSSTTSSRRPPNNMMMMMMNNNLNMNNNNNONNOPOONPNNOONOOONONNNNONNNNNNMMMMMLMMLLLLLLKMLLKLLLLLMMNOPPPQPPOONLJJJHGGFFFFGGIHIJKLMOOOQOPPPPPOMMLMKKKJKKKKLKLLLMMMLNPQRTUVVWWWVWWWUVTSSRSRRRSRSRRQPPOOOMMLMMMMMNOOPPPQPPOOMMLLMLLMLLMMLLLLLKKJJIHHHHIJKMNOQRSTTTSTUSSRQQQQPQRRSTUUUVUTSQPPOOMNLMMMNMNNNNNNNNOOONOOOOOOOOOPONOOOMNONNNMMNMMMMLMLMMLLLLKLLLLLKKLLLMMMMMOOOOPPPOMMKKJIHGGGFFFFHHJJKLNNOOQQPPPPQONMLLKJKJKKIKKJLLLLLMLNNPQSTVVWWYYXWWWWUTTSSSRRRRRRQPPOOONNMMMLLMMLMNOOPPPPOONMMMLLLKMLLMLLMMMLKKJIHHHGHIIKLOORSSUUUVUUUUSSSRRQQRSSUVVVVVUTRQPOOMNMLMMMLOMMNNNONOONNOOOOOOONONONOOONOONNNMNNMNMMLMLMLMLLLLLLKKLLKLLMNMMMNNNNNONONMLLKJHHGGFGFGHIIJKJMMNNPPPPPPPOONMMLKKJIJKJJKKKKLLLMMNOPQTUVWXYYXYXYWWWVSTRRRRQQQPOPNOONMLLNLLLLLMMNOOOOPOPNONMLLLLLMMLLLLLMLJKKIGHHGHHIJLMOQRSUVVVWVVVTUSSQQQQRSSUVVWWVUSSQPPOMMMNMLMNNNMNNMNONONONNONONNOONNNOONNONONNNMNMMMMLKLMLLLKLKKKLKLLLLMLMLMMNMNNNNNONMLMIJIHHGGGHHHHIJKLLNMNOPPPPOOOONMMMKKJIIKJJKKLKLKLLLNNORTUWXXYYYYYZYXWWUTSRQQOPPPOOONMLMLLLLLMLLMLMMMNNOOOMMMMLMLLMMLLLLLLLKLKKIIHGHGHIJLOPQRTUUWWVWVVUTSQRQPQQQRTUVVWVUTTQPPONNNLMMNNNNMNMNMOOONNNNMNOOOOONNOPOONNNNNMNNNLMMMKKLLMLJKLLKLLLKLLLLMLKMMMMLMMMNNLLLKJIHIIIIIIJJJKKKMLMNNNOOPOOOPMNLLKKJIJJIJJJKLKLKLMNNOPRSVWXXYZZYYZYYYWVTSRPQONNNNNMLLMLKKLLLLLMMLMKLLMMLNMMLMMLLMLMLLMLLMLLLKKJIHHGHIIKMNPRSTUVWXYXWUVTSQRQPPORSSTVVVUUTSQPPNNMMMMNMLMMMOONNNNNNNNONOOOOONNOPOMONNNNNMNMNLMLMLMLKLKKKLLLKLKKKLLL