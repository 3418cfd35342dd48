P5
256 64
255
LLLLMLLLMMMNONMLKJJIJLKKJIIKKLMNNOOONLLNQSTUSRPPNMJHHGGHIKLKMLMNNNMOPQQRSSTUUVVUVVVUSUSRRPQOONOMNMMLMMLKMMLLKLLLLKMLLLLLLLLLLLLLLLLKLLKLLLKLKKJJJKJKKKLMMNOQPQRRSSSRSTRRRRRRQPPQQQQQQQRQPPOPNOONNNMNNNMNNNNNMNONNNNNNNONNNMNNNNNMMNNNMMMNLMNMMMLLMMLLLLKMKLMLLLLLLMLLLKJJIIJJJKKKLMMNONNLMNOPQQQRPOMLJLMORTSRSPONLJHGHGGJJLLLMMLMNNPORRRRSTUTVUUUUUTTSRRQQOPNNMMMMMLLKMKLJKMKLLLLLKMMKKMLMLLKMMLKMLLNLKLKKLKKKJJJJJJJKLMMOPPQRRSSSSSSSSRRRQQQPQRQQRQQRQPQPPOONNMMMNMNMMNNNNMNNMMNNOONMNNOONONNNMNNMNMMMNMMMNLMMMMMLMMKMLLMKLMMLKLLKLLKJGFFEFFGIJKMMOOONONOQSTUUTRQOMJHIKNQRTSRQNLJIGFFGIJJKLLLLMNNMNPQRRRRTSUUUUUUTTRRRRPONNMMMLMLMMLLMLLLLLLLLLKLMLKLLLLLLMMLLLLLLLLLLLKLKKJKKIIKJJJLLMNNPPQRRQRSSSRRSRRSQQQRQQQQQQQPPPOOONNNNMMNOMMMMNNMNMNNMOONMONNNNNNMNMNNNMNNMNMMNMNMMMLMMMLLLLKMLLLLLLLMMLLLLLJHFECCCCDEHJLLNNNNNPQQUVXVUSPNKIGHKNPRSSPONJHFFFEGHJKLKLKLKMNNOPPQQRSSSUTTSTSTRSRQPOONMMMLMLLLLKLLLLLLLMLMKLLKLLKLKMLLLLMMLLMLKLLLLKKKLKJIKIIJKKJLMNNPPPQRSRSSRRRRRRQQQQQQQQQQPPPPOOOONNNNNMNNMNMMMMMNMMMMNMNNMMMMNNNNNNNMNMNMMNNMLNMMMLLMLLMLLLLLLMLLLKMLKMKLKKKHFDA@AACDGJLLMLLLOPQSTVXWUROLJHGFILPRQQOMKIGEFEEGGIKLLMLLLMMNOPQRQRRSSSTSTSSSRQQPQONMLLLLKLKKKKLKLKMKKLMLJLLKLLMLMLKKLMLLLLLMKLLLKKLKKKJKJIJJJLKLMNNPOPPQRRRSSSRRRSRQQPQQQQQPQQPOPOONNNNNMMMMMLMMNMMMNNMNMLMNMMMNNMNMOMMMNLMMMNMMNMMMMLLLMMMLMLMMMLLLLLKMLMLMLLJGEB??>@BDGIKLMKKLMPSTUVVVSQMKJGFGHKNOPONLIGEDDEFGHIJLLMLMMMLNOONPPQQSRSRSSSQQQPONOMLLLLKKKKLKLLKLKLKLLLLLMLNLMLMMMLKLLLLLLLMKLKLLLLKKJJJJJJJKKKKLLMNNOPQPQRQSRRRSRSQQRPQQQQQQQPPPPPNNMONNNNLMMMNMMMNMNNMMNOMMMMMNMMMMNNMMNMNMMMMMMMMLLLLMLMLLLMLMLLKMLKMLKKLLLKJIFC?@>ACEFJKLKJIKMPRTTVUUQOLIGEDDFJLNNNMJIEDCDDDEGIKKLKKLLNMNNNOOQOQRRRRRQQQPOONMMLLKKKKJKKIKKKKLMKMLLLLLMNMLMLMLLLMMLLMLLLLLKLLLLKKKKKKJIJKKJJLKLMMNOOPPRQQRQRRRQQRRPQQPPPPPPPOONONNNMMMMMMNMMMNMMMLLMMMLMMMNNMMNMMNNMMMNMMNMMMMMNMMNMNLMLLKKLLLMLMMMLKLLLLLLKJIFDA@ABDFHIKJJIIJLOQSSSTRPLIFECBCEIKLMMKIGDCBBDDFGIKKLMMMMNMNNOOOPPPQPQPPOOPNNONMLMKKJIJJIJKJKJLLLKMMMLMLNNMNMMMMMMMLMLMMLLLMKKLLLKKKKKKIJIJKJJKLLMLMNOOPQQQSQRRRRSQRQQQQPPPPOOONONNNMNMMNLNNMMNLMMMNMMNMMMMNMMMNMMLMOMMMMNNMMMMMMLMLLMLKLLMLLMLMMLLLLMLLLLLLLKKIHEDCCDFGJIIJIIHJLNOPRRQQNJGDCB@ACFIMLLKJGDBAACCFGIJKLLKMMNNMNNNNOOOPOOPPOONOMMKKKKJIIJJJIJIJKKLLLLLLMMLMONMOONOOMNNMLLLLLMLLLMKLLJLKKJJJJKKJKKLLLLLNNOPOPRQQPQQQQQRQPQOQPQPPPOOOONMNNMNMLMMNLMMMMMMMMNMMMLMNNMMNMMNNMMMMMMNMNMMMMMLLMLMLLLLMMKLMLLLLKMKLLMMLLLKJJGGEDFFHHJIHIGHIJLNOOOOMJGEAA@>@AEJKLLKJHDBAABDCFHKKKLKLMMMNMNNNNOONOONOONMLKLKJJJIHIIIIIIJKJKKLMLLMMMMNNMOONONMONMNLMMLMLLMLLLKMKKKKKKJJJJJKLLKLKLMMNOOOPQQQRQPRPQQQQQQPPOPPPOPONMNNMMMMMLLLMMMLNLMLLMMLMNNMMNLNMNNMMMMNLMMNMMMMMMMMMLLMLLLNLMKLLLLLMLLLLMLLLLKJIHHFFGGGHJIHGGGHKMNMMLJGFDA@??@CEIKLMLKFEB@@@BDDFIJKLLMLLMMLNMNONNNMNNMMMMLKJJIIHJHIIIIJIKIJKKLLLLLMLNNONOOONOOMMNMMMLLMMMKLKLLKLKKKLKLKKKKKJKKKLLMLONNOPPPPPQPQQQPQPPOPPOOPOONONMNNNMMMNLMMMMMMLMMMMMMMLMMMMMMMNNNMNMMMLNMLMMLLLNMLMMMLLMLLMLLLKLLLMLLLKKKLLLLKJIIHHGHHIHHGFFEGIKLKJIHFECBA@AACEILLLLKGEBB@?ABDEIKLLLLLNLMMMMMNMMNNNMMMLKJKJIIIHHHHGHHHIIJJKKLLLMMMMNMNOPOPOOONOONNNMLNLLLMLKLKLKKKLKKKKKJKKKLLMLLMMONOOPOPQQPPQQQPQPPOOPPOONOOMONMMMLMMLMMMLLMMLMLLMLMLMMNMMMMMNMNMMMNLMMLMMMMMLLLLMLLLLMLMLLLLMLMLMLLMMKLLLKKLJJJHHGGGHHHFFEFGHIHGFEEEDDDCBBEFHJLLKKIECB@@@@BEHJKKKLLMMMMMMMMMMMMLLLKKJKIIHHHHGGGHHHHJIIJJLLKKLLMNMOPOPPPPPPOOONONMMMLMLLLLKLKLKKKLLLLKKKKLLKLMLMNNNMNOPOPPPPPPPPPPOPOPNONNNNNNMNMMMLMLMKMNMMMMMMMMMMMLNMMLLMNMMMMMMNLMMMLMMLLMNLLLLLMLLMMMLLLLLLMKKKLMLLLKLKLLLKJIGHHHIHHFFFFFFFDDDDEDEFEEFFGIKKKJIIGECA@@@BDGJKLLKLLMLLNMMLMMLLMKKJJJIIIHHGGGFGFHGHHHJJJKKLKKLMNMNNPPPPQQQOPOMMMMMMLLLLLLKLKKKLLLKLKKLKKMLMMMMNLLNNNOONONPPOPQPPPOPPOOOOONNMMMNNMMMNMMLMMLMNMLLMLMMNMMMMMMMMMMMMMMMMLLLLMMMMMLMLLLLLLLLMLNMMLLLKMLMMMLMMLLLLMLKLJIIIJJJJGGFEDCBAABCDFFFFFGHHIJJIJIHHEDCA@@BFGJKMKLLMMMKLMMMMLLLLJKJIJIIIHGFHGGGFGHIHIIIJJKJLMLLNONOQPQPQPQOONNNMMMMLMLLLLKKKKLKKLLKLMLKLLLLMLMNMMMNOONNOOONOOOPOOOPPOOONNONNNMMMLMMMMLLMMMMMMNMMMMMLMNMMMMMLLNMMMMLMLMMMMLNMNLMMNMLLKMMLLLLMLLKKMLMLLMKLLLMMNNNMLMKLLLLKIIFCB@???@BEEFFGGGIJIIHHHHHHFECCBCCFIJLLLLMLMNLLMMLLLLLKJKJJJIHIFHGGGGGHGGHHHIIHIJKKLLMNNOPQPQRRPQPOOONNMMLNLLKLKLLLJLLLLLLMMMLLNMLMMMMMMMLNMMNNOOPNNOOOOOOPONONONNNNNNLMMMLMMMLMLMLMMMLLLMMMLMMNNMMNMMLLMMMNMMLNLMMMMNMLMLMLMLKLLLNMMLLLLMLMKKLKLLNOOOPONMMLMNNLIFCA>><=?ACFFFHGHKIJHHFEGGGFFEDCDFGJKKLMLLMLMMLLLMLLLKKKJJJIHHHGGGFGGGGGGGGHHHJJJKKLLLNNOPPQQQQQPPOONNNMNLLMKKKLLKLKLLLLLLLLMMNNNNMNNMMMMMMNNMNNNNONOOONPOOPNONONMNNMNMMLMLMLMMLKLKLMLLLMMMLMLMMLMLMMLNMMLMNNMMMMMMMLLMLMLLMMLNLMLLLLLMLLLLLLMMMNNOPPQQQOOONOOPMJFB><;<<>@DFGGHIIJJJHGGFFFGGHFFEFGIJKLLLLLLLLMMLMMLLLKKKKJIIIHGGHHGFGGFGFHGHGHHJIJKKLMMOOOOQRQQPQPPOPNNNMLLLKKLLLKLLLLKLMKMMMMNNNMNNNMNNNLNMNMNNMNNMNNNONNNNNONNONMMNNNLMMMLMLMMLLMMLLLLLMMMMLLLMMMMMLMMMMMMMMMNMNLMMMLMNMMMLMNLNLLLLLMLLMMLKLMMNOOQQRRPQPOORPPOKFB?<;;<>ADGGIJIJKJIHHFFEFFHGGHGFHIJKKLLLMLLLMLLMMMMLLLKKJKJIIGGGGHGGGGGHGGGGHHIJIJKKMMNOQOPQQQQRPOOONNMMLLLLKJLKKKKKLLLLMMMNNNNNNONNNMMMMMMMMNNNNNMMNOMMMONNNONOLMMNNNLMMMLMMLMLLMMMLMLMLMMMMMMMMMMLMMMMNMLMLMMNLMMNMMMMMMMLLLMMMLLLLLLLLLLLLMNOPRSSSQRPONOOPPOLHC?<;;=>ADHJKLLLLLJHGGFGFGHHHHHHIIJKLLKLKLLLMMLLMMLLLKKJJIJIIHHHGHGGGFGFGGHGHGHIJJKKMMNOPPQPRRQPQPPONONMMMLMLLLKLKKLKMLLMNNMNONNNONNNMNMMMNMMMMMMMLMLMMMMMNONNMNONNMNMNMLMLNLMLMLLLLLMMMMMMMLMLMMMMLLMLMMMMMMLMLNMMMMMNNMMMMLMMMLLMMLMLMMLLLLMMOQTVUTSOOOONOPONKGC@?===@CGJKLMMMLMKJHHGGGGGHHHHFHJJLKLLKLLLLLLLLMLLMLKKJKJJIIIHIIHGGGFGHFGGHHHIIJJKLLMNNPQPRQRPQQPPPONNLMMMKKKLKKKKLKLMLMMMNMNOOOONNOMNMNMMMLLLLLLLMMMMMMMNMNNMNNNNMMLMMLMMLLLLMNMMLMMLMMMNMMLMMMMNMMNMMMMLMMMNMMMMLMMNNLMMMMMMNMMMLLMLMLMLLLMMPSTUVURONMLKMNNMLIFCA@@@ADHKNMONNMMLJIIHGHHGHHFFFHIJKLMLLMMLMLMMLLLLLKKLJJKKIJIIIHHHGGGFGFGGHGHGIIIJKLMMOPQQQRQQRPPOONONMLMLLKKKKKKKKJKLLMMNMONNONOONOONNNMLLLLLLKLKKLLMLLMMMNMONMNMMMMNMMLLMLMMMLMLMMLMLMMMMMNMMMNMNMMMMMMMMMLMMMMMMMMMNMMMMMMMMLMMLNNNNMLMLLMNORTUURRNLLJJKKLMMKIFFDCCEHJLNOPPONNMLKIIHGGHGFEEFFIIKKLLLKLLKLLKLLMLKKKKKJKJIIIIIHGHGGGFGGGGGGGIIHJJKMMNNPPRPQQRRRPPONNNMMLKKLKKKKKLLKKKLNMMNMONOOOPOOONMMLMKKLKLKLKKKKLKLKMMLLMMMMNNMMLMLMMNLNMMLLMMLLKMLMMMMMMLLMMMLMMLMNMMMMNLLNMMMNMNMMNMMMMNMMMLLMMLLKLLMKNOPRSRQQMKJJIIIKLKLKIHGFGHJLNOQPQPONLKKIHGHHFFDCCDEGIKKLLLLLKLLLLKKLLLLKJKKKJKJJJIHHIHIHGGHGGFHGIHJJKKLMNNPQQRRRQRQPPONOMMMLLKKLKKKJJJKKMLMMMNMNOOONNOOONNMMLKLLKKJKKJLKJKLLLLLMMLNNNMLLLMMMMLKLMMMLLLMLLLLLMMMLMMNMMMNLMMMMNMMNMNMNMMNLMMMMLLMMMNNMMLMLLLLMLLLLLMNOPPNMKIIFGFGIJJKLKKKKJKNOQRRSRQPONLJIHHGGGFCBABDGIKKKLMKKLLLLKLKKLJKKKKKJJJJJJIJHHHHGHGGGGGGHHHIJKKMNMOQPQQRRRQRPQOONNLLMLMKKKKJKJJKKKKLMMNNNMOOOOOONMNMMLLLKJJIJJJJJKKLLLMMLLMMLLMKMMMLLLMMMMMLLLLLLLMNMMMLLMLMNMMNLNMNMNMLNMMNMNMMNNNLMMNMNMLMMMMMMMLMLKLLMMLMNONMKJIFEEDFHHJKLLLLMLNPQSRTSTSROMKJHGFHHGFCBABDFHKKLLLKKLKKKLKKLKKLKKJLLKKJKJJIIIIGGGGGGGHGHHIJJJKMMNNOQQRRQRQQQPOONMMMLMLJKKJKKKKKJLKLLMMMNNONOOOOONNMLLKLKJKJIIIIJJJJKKKLKLLLMLMMLMMLMMLMMMLLMMMLLLMMMMLMNMMNLNMNMLMNMNNMNMNMMMMMMMNNOMMNMMMMLMMMLMLKKLLLLMLLLLKJKIHFDDDDFFHJKLLLLMOPSUUVVVVSOLJHHGGGGGECBABCGHKJLLLLMKLKKLKKJKJKKJKKKKJKKJJJHIIHHHGGGFHHHGIJKKLLMNOPPQRRSRQPPPOONNMLLLLKJJJKJKJKKLLKMMMMNNNOOOONONMMMLKKKJIIHIHIJIJIKKKJLLLKLMMLLLMLMLLLMLMNLMLMMLMMLMMNMMMMMNNMNMNOLMNMNNNNNNNNNNNNMMMNMNLMMNMMMLNMLLMLLLMLKLKJJHGFDCBBCEFGHJKJLKMPSUVXXYWSQLJGFGFFGGFEBCCEFIKKKMLLLKJKKKKJJKJJKKKKJKKKKKJJJIHHHHGHHGGHHHIJJKKMMNOPQQQRRRRQQPONOOMMLKKKKKKJJKKKJKKKLMNMNNNOPPNPONNLLLKKJJIJIIIHIIIIIJJJJJKLLLLLKLLLLLMMMLMMLLMLNMMLMMMMMMMMMMMNMMMNNNNNNNNNNNNONMNMMNMNMMNMMMNMMMLLLLKLLLKKKJIIIIGFDBABBBDFGGGHHIKPRUXZZYXTQMJGFFEFFHGFEDDFGJKLLKLKLKLLKJIJJJJJJJJJKKLLKKKJIIIIIIGHGGGHHHHHIKLLMOOPQQQPRQQPPPOOOMNLLLLKLKKKJJJJJKKLLLMMNONOOPONNNOMLLKJKJIIHHIIGHIIIIIJKJKKLKLLMMLLLLLLMNLMMMLLLMMMLMNMNMNMMNMNMNNNNNMNOONNOONNNNNNNNNNNMNMMNMMLMMMLLLLKLLLJJIIIHGFDA@@?ABCDDEEEFIMQUXYZYWTOLJFFEEFGHHHHFGIIJLLLMKKKJJJJJJJJJIJJJKKJKKLLKJKJIJIIHIHGHGHHIIHIKLKMNOOPPRRQQPQPOOMNNMMMLLLKKKKJJKKJKLKLMMNNOOOOPNOONMMLLKKKJIHHGHHGGGGHHIHIJJJJJLKLLLLLMMMMKMMMMMMMMLMMMMNMNNNMNMMNNOONNNNNNMNNNNMMNNONMNMNMMNMMMNMLMMLKLKLLLKIIIIIIIGDB?>@@ABBCDDCEGKOSVWYXVSNLHFEDFGGIIIHHIIKKLLLKLLKKKKJJIJJJIJJJKKKKKLMLKJJJJJIHHHHHIHGHIIJJKLMMNOPPQQQQPPPOPNOMMLLLLKKKLKJKJJKLLLLLNNOOPOOOPPONNMMLKKJJIHHGHHGGGHHHHHIIIJKKJKLLLLLLMLMLMLMMMMMMMMMMMNMNNMNNNONNONNNNNNONNNNMNNNNNONNNNMNNMMMLMMMMKLLKLLKJJKJJIJIGDB???@@@ACACCCEHMPTUUUTQNKIGEEEFGHIIJHHIKKKKLKLLKKKKJJIJIIIJJJJKJLLKLLLLKKJIJHHHHHHGHHIHIJJKLMMOPOQPPPPPPONNNMMMKKKLKLLKKJKKKLLMLMNOOOOPPPPOPOOMMLLKJIIJHGHGGGFGFHHHHIIIJJIKKKKLMLLNLMLNLMNMMNNLMMNNNNMMNOOMNNMONNPONONNNNONNNNOMNNNONMNNMMLNMLLLLLMKKKLKKKKLLJHEB@@?@@AAABAACDGKOPRRRPPMKIHFDEFFHIHIIJIKKKLLLKKLKKJJJJJIIIIJJJJLKLLLLKKKKJJIJIHHHGGHHHHJIKKLLNMNNPOOPPOPNOOMMMMLLLLLKKKKKKLLLLLMMNOOOOOQQPPPONNMLMLJKIIHGHGGGGFFFHGHGIJIJJKKKKLLLMNLLLMMMMMMMNMNMLMNMMNNNNONNNNONNNNNOONOONNNONOONNNMNMNMNMMMMMLMLMLLMLLLLMLLKICBA@AAABAAAAACCFILOOONNNLLIIEEEEGIIJIIIJKKLLKLLKKKJKJJJIHIIIIIJJKKKLLLMLKKJJIGIIHHHGGHHHIJJJJKLMMNOOOOOONONMNNNLLMLLLLLLLKLLMMNNMNOOPPPPPPPOONNMNMLKLJJHHHHGGFFGFGFGGGHHIIJJJKKLLLLMLLMLNMMMNNMMNMMNMMMNNMONNNONNNNOOOOOOONONNNNNNNNNMNMNMNMNMNMLKKLLLLLLLMNNLKJFDBABBBBA@@AAADFHJMMMLLKKJIFEEEFGHJIIIHJJKMLLLKLKKKKJJJIJIHHIIIJKLKLKMLKKJJJIIHHIHIGHHGGHHIIJKLMLNONNOONNNNMMNMMLNMLLLLLLLLMMMMNMNOOOPPPPPOOPONMNLLKKJJIHHHFGGGGFFGGGHIIIJJJJKLLKMMMLLMLNMMMMNMMMMNMMMNNNNNNONNONOOOONOOPNOONOOOOMNNMONNNMNNMMMLLLLLMKLLKMMMNLMJHDCBCCCBA@@BACCEHIKLLLKJJIHEEFDEFGHIIIIIIKLLKLKLKKKKJJIIIIHIIIJJKKLKLLLLKKJJJIIIHGGFGGGGHHHHIJJKKLLNNNONNNMNMMLMLMMMLLMLMMMLMNMNNOOPPPPPPPOOOOMOMMLKKKJJHHHFGGGGFGGHFGHHIJHJKJLKLMLLLKMMMNMMMMMMMNMNMONNNONONONNNPNOONNNNOOONNNNNNNNNMNNNMNLNMMMLLLLLLKKLKKMLNMJHEEDDDCA@@@@ACDFHIJLLKLJHHGEEEDEGGHIIJHIKKLMLLLKLKJKJIJIIIIHHIJIKKJLKLLKKJJJIIIIHGFHHFGFGHGHIIIKKKLMNLMNNMMMMMMLMLMLLMMMMMMMMNNOOPOOPPPOPQPONOOOMLLKKKJIJIHHGHGHFGFFGHHGIHJJKLJLLLMMLMMMMLLMMNMONMNNNNMNNNNNNOOOOOPONOONOMOPOOOOONNNNNNLNNMNMMMMLLLMLLLKKJKLLMKKIGFFEECA@@?@ACCDGIJLMMKJHGEDDDDFGJIJJJKKLLLKLLKLKKKLJJIIIHIIHIHKJKKKLKKKKKJIIJIHHGHGGGFFGGGGHIJIJJKMLLMNMMMMMLMMMMLMMMNMNMOONNNNNPOPPQPPOPPPOONMNLLLKKJJJIIHHHGHGGGHGFGIHIIJJJKLLLLMMMMMMMMMNNNNNMMNNNPNNNNNONNNOOONOOOOOPONONONONNNNNNNNMMNLMMMLKLLLLKKJJIJJLLKJIHHFEDAA@@AABCDFHKLMMLIGEDDCDDFHIKLLMMMLMLLKKKKMKLJJIJIIIHJIIIIKKKKKLKKKJJJJIHHHGGGGFFGFEGFFHHIIJIJKLMLMLMLMMMLLMNMLMNMMNNNONOOOOPOPOOPPOOOOONNNMLLLKJJJJJHHHHHGHFGFIIGIIIJIKKKJLMLMLLMLMNMMMMNOMMMOOONONPONNOOOOOONOOPOONOOONNNMNONNMNNMMMMNMMLLLLMLKKJHHIIJJKLJIIHEDBA?@AABDEGHJKLLKIFDBBBCDFHKLNNPOONMMLLLKKLLKKKKIIIIIHIIHIJKJKKKLJKJJJHIIHIGGGFFFFEFFGGGGHHIIKKLLLLKLMLLMMMLMNMMNNNNMNNONOPPOPPOOPOOOONNNNMMLLLKKKJIKJIIHIHGHHGHHHHIIJJJLKKKLLMMMNMMMMMMNNMNNMONOOOOONNONONONONPONOOOOOOOONONNNNLMNNMNNMMMKLLMKLLJIHGGHIJLLLKJHGDCABAABBCCFHJKLLKHEDBBABCEHLNPRSSRPNMLLKLKLKLJIJIIIIIIIHIJJJKKKKKLJJJJIHIHHGGFFFFFDEFDFFGGGIIJJKLKKLKLKLMMMNMMMMMNMMNONNOOOONOOPOPOONNNNNMMLLLKKKKKJJJIJIHIHGGHGGHHHIIJJLKKLLMMLNMNMMNNMNNNNONMMNNNNPNOOOOONNOOPONONPNOOONNONNNNNNNNNMMMMMLKLMLLJKIHGGGIJLLMMLJHGEDCCBBBCDFGJKKKKHEBBA@ABFILORTUTTQPNLLLLLLKJLKJIJJJHIIIIKJJKKJKJJKKKJJHIHHHGFFFFFEEEEFFFGGHHIIJJKKJKLLLLMMMMMMMMMNONOOOOONPOONPONNNNNMNMMMKLKLLKLKKKKJIJIHIHHIGHHHHIIJJJLLLMLMMMMMMNNNMNONNNNONONNOONOOOONOOPOOONOOOONNOONNONMNMNNMMMMMMNMLLLKLKIIGFGGGJKMNMLKIHGEDCCBBCCGIIKLJHGECAAABCEIMPRUUUTRONMMKKLLKKLKKJJIIJJJIJJJJJKKKKKJJKJIIHIHGGFGFEDEFEDEEEHGGHIJJJJJKLLLLLLLMLMMNNMNONNOOPNOOOONNMNNMMNMMMMLMLLKLLLLLKKJJJIIJIIHIHIHHJIJKKMLLLKMNMMNNNMNMNLMNOONNNONOONNNNONOOOPOOOOOOOPNNMNNNNMNNNNMNNLLNMLLKLLLJJJGGHIHJLLMMLLKJHHFEBBABDGIJJKJHEDCBAABCHKOPSTUUSQONMLLKKKLKKKKKJJJJIJJJJKLKLKKKLKJKJJJIHHHIHFFEEEEEEEFFFHGGIIIIJKKLKLLLMMLLMMMMNMONONOONONNNNMONMNNMLLLLLLKLKLLLLLKKKKJJIIIIIIHIIIIKKLKLKLLMMMNNMLMNNNOONNNNNONNNOOOOOONNONOOPOPONOOOOOONONNNONMMMMNNNMMMLLKMLKKIIIIJJJKLLLLMMKIIGECBBCEGJKKJHGFCCBBBCGJLOQTTTTSPNNLLKLLLKKLKJKJJJJJKJKJKKKKLLKKKKKJJIJIIIHGFFEFEEEEEGGEFGFIHIIIKKKKLLLLKLLMMNMMNOOONONOONNONNNMLNMMLJLKKKKLLKKKLLKJKLKKJJJIIIHIJJJKLKLKKLMMMNMMMMNMNONNNNNNOONNNNONOOOOOOOPNPONONOPONNOOMNNNNNOMMMNMMMMLLLLLKKKKKIKKLLLMLMNNNMKIFEDBCEFIJKJIHGFDCBBDEGKNQQSTUTRQOMLMLLLKLKLKKKLKJJKLKLKLKLLLKLLLLLJKJIIJHIHGHGEEEFEEEFFFFHHHIIJKJKJLLLMMLMMMNLMOMNNNNONOMMMNMMMMLLLLMLLLLLLKLKKLLLLKKKKKJIKIIIIJJKKLKKLKLLMMMMMNMNNNNNMNNONNONOONONOOPNOOOOPOOOOONOONONONNNMMNMNMMMNMMMMMLLLLLMMNMMMNNMNMOPOPNMJHFDECEHILKKIGFFDDDCEEILMQRSTUSSPNMMLLLKLLLLKKKLKJLKKLKLLLLMMLMMMKLLJJJJIHHHHGGGFFFEEFGFGGFHHHIJKKLLKLLLMLMMMMNMMNNNNNNNMNMMNLMMMLLMKKKLLMLKKLLLLLMLLLLLKKJIJIKIJKJJKKLKMMMMMLLMNONNMNMNNNNNONNOOONONOOOOOOOPNPOOOOONONNNNNNMNLMMMMLNMNLLLLLLLNONPPPPQQQQPQRRSPOKIGGFGGIKJJKJHGFFFEEEGJLOPQRTUTRPNNLMMLLLLLKKKLLLKLLLLLLLMMNNMMMMMLMLLKJIIIIHGGGFFFFFFFFFGHHHIIJJJKKKKMLMLMLMMMMNNNNNMNMLMNMMMMMLLLMMKKKKKKLKLLLLLKKMLLLJKKJJKKJJJKKLKLLMLMMMNMMMNNMNNNMNOOONONOOOOONOOONOOOONOONOONNNOMONONMNMMMMNLMMLMLMMLLMOOQSRTUTUUTTTUUTTPMJHIIIKJKKKKJIIIIHHGHIKLMPQRSTSRONMMLLLLLLKMLLLLLLLMMMMMMNNNNONONNLLLLLKJKIHIHHGGHFGGFFFGGGHIHIJJJJKKLLKLNMMMMNNMNNNNNNNMLMMLMLLLLKMLLKLLLKLKKLMLMLMLLLLLKJKLJJKJJKKKLKLMLLLMMNNMMNNNOONNNONONNOPONPOOONOOOOOOOOOMOOONMNMMNNMMMMMMMMMNMLMLLMLLOPSTUUVVVVVWXWWVUROMLKKLLLKJJKJJJLKJJIIJLLNNPRSTTRPOLMKLKMMMLLLKLLLMMNMNNOPNNOOONOONNNMMMLKJJJIIHHGHGGGGGGGFHHIIIJKJKLKLLLLMMMMMNMMMNMMNMMLMMLMLLLLLLKLKKLKLLKKLLLLLMLMLLLKMLLLKJKKKKKKKLMLLLMMNMNMNMMONNNMNNNNNNONNONONONNOOOOOOONNNONNNOMNNMNNMLNMLMMMMMLMLLLMOPSUUUWXVWWXXWVWURPNMLNNMLKIIHJJKKMLMLKLMLMNORSTTRPOMLLLLLLKLLMLMMNMNMMONOPPPPOOOOOPNOMNMLKLJJIJIIHGGHGHHGHHIIIIJJJJKKLKLLMMLMMNLMNMNMMMMMMLMMLLLLLLLLLKLKLLLKLLMLMLMLLMMLMLMKLLKKLLKKLMLMMMMNMMNMNNONMNNNNNOOOOOOOOOONOOOOOPOOOOOONONNNNNMNMMNMMMMLMMLMLLKKLMMMMPPSSUUVVWXXVXWVTQOMNNOONLJHGHHKLLNPNNMMMNOPORTTSQPNNMLLLLLLLLMMMNMNNNOOPNOQQQPOQPOONNONMLLKLLKJJIIIIHIGHHIHJIIIJKKKKKKLLKLMMMLLMMMMMMLMMMLLLLMLLLLLMMLMLMLMLMLMLMMMMMMMMNMMMLLLMKLLLLMLLMMMNMMMNNNNMNNMPONOOOONOONOPOOOONOOOOPNNNNNONNNNONMMMMMMLMLMMMLMMMLMKLLMOOPRRSSUTUVUVTSRQNNNNONNKIGFFGIKMOPPPNNNOPPRTUTTRPNMMMLLMLLMLMMMMMNOPOPPPQPPQQQQQQQPPNOOMMMMLLKJJJIJIIHJIIIHJIJLKKKJKLLMKMMMLMLMMNMMMLLMLLLMMLKLKLLMMMMLMMMMLLLMMMMMNMNNMMMMMLLMLLMLLLLLMMMMLMMOMMNNNNNNOONONONOOONONPONOOOOONOONNONNMNNNMMNMNMMMNMMNLMNLMLLMKMLNNPQPQRRTUTTRSQOMLLLLNNMKHFEGHKMNOORQPOOPQRSTUTRRPNMMLLLLLLMMLNNNNNOPPPPQQQRSRRRRQPQRPPOOMMLLLKKKJKIIJIIIIJJIJLKLLLLKLLLLLLMMMMMMMMLNKMLLLKKKMKMLMLMLMMMMMNMNLLMMMMNNMNMMNMNNNNLLNLMLMMMNMLMMMNMMNMNOMNMNNNNNOPONNNOOOONONNNNNNOONNNNNNNNNMMMMMLMMMMLLMMLKMLMLLLNOOPPQQPPRRQPOMKKHIIKKLLKIGFGIKMOPRRSQPPPPRSRRSQONMLMLLMMMLMMMNONNPPPQRQRRRSSRRSRRRPPPPONNMLNLMKKLKKJJIJJJJJJJKKLMKLLLLMLLMLLLMMLLMMMLKLLKLKKLLLLMMNMMNNNNNMMMMMMMNNNNNMPNNNMMMNMMMNMNMMMMNMLNMNNMNMNNNNNNNNNNNONOOOOOOONNMNNOONONONNMNMMMMMMMMMMMLMLMMLLLKKLKLMOOPPQQQQOOONLLJJFEEGGHJKKJIHIJLPQSSSSRQOPPPPPOOONMLMLLLMLLMMNONOOOPQQRRSTRRSTSSRRRRQPQPOOONNMLMLLLLKKKJJJJKKKKLLLLLLMLMLLMMMMLNMLLLLMKLLLKKLKLLLLMLNMNNNONMONONNNNMOOONOOPOOONNNNNNNNNMNNNMMMMMNNNONMONNNONNNOONPONONOONNOOOOONNNNNNMNOMNNNMMMLMLLMMLLLMLLLLMKMNPQRRTSSQPMKJHGFDCABCCFGIILKKMMOQRUUUSRPOOOMMLKKLLLLMMMMMMMLMMNNOOPQQRRSTSSTSSSSRSRRQQQPQOOONNMMMLLLLKKKKKKKKKLKKKMMLLLLLLMLLMLMLMLLMLMLLJKKKKKKLMMMNONPONNOPOOOOONNNOOPOPOOPOOOOOONNNNOOMMMMMNNMNNNNNNOONNOONNONOOOOOMNNOOOMNNNNNNNNMMNMMMMMMLLLMMMLMLLLLLKLLMMOOTTUVVUSOLJGFDCB@??>@CCGKKMNNPQSTUUTRQOOMLLJHHHHIKLKLLMMLNMMNOOPPQRQSTTTTTTSTSTTSSSSRQPOOOONNNMLMLLMKLJKKKLLLLLMLKMLMLNMLLLLMMMMMMMLLLKKKKKKKKKLMLNNOOPPPPPPOPOPOPOOPOPPPOPPPPOOONOONNNNMNMNNNNNNNNNOMNNNNNNNNOONOONNNONNOOOONMNNMMNMMNLNMMLMMMLMMLLLKMLLLLKLMNPPSUVWXVSOLGDBB@???>=>?AEHLNQQQSTVTTTRPONMLJIFFFHIIKKLLLLMMMNNNOPPQQSSTUUTUUUUSTSSSRQSQPPPPONNONNLLMMLLLKLKLKLMMLMMMMMMLMLMLMLLLLLLLLLLKKKJKKKLLMMMNNNOOPOPPQQQPPQPOOPPQPPOPQPPPPPOPNNONMNNONNNNMNMNNNNNNNNONNNNNOONONONNNNNONNNNMNNNMMMMLNMMLMNLLLLMLLMMKLLLMLMORSVWXXXTOKEB@@??>?>>>>ACGKNPRRSTUTSTRPNNLKIIFFFFHIJLLLLMMMMNNPPQPRSSTSTUUUUUUTTUTSSQQQPPOOOONMMNLLLLKLKLLLLMMLLLLLMMMMLKMLLMLLLKMLLKLLKKJKJKKKLMNNNOPOPPQRQRQQPOPQPPPQPPRRQPQPQQOOPOOONONNMMNNNMNOMMMNMNNNNNOONNOONOOOMNNNNNNNNNMMNNLMMMMMMLMNMMLMLLLLKLLLLLMLMOQTUWXXXSNIDB@@AA@A?@=>@BEKNPSSSTUTSSQOOMLKJHGGFGHIKLLLLLMMMNNPPQRRSTTTUUUUUTUUUSSSRQRQOPOOOONMLMLLMLMLLLMLLMLMKLMMLMLLMMMMLKLMMLKLLLLKKKJJKKKKLKNNNNPPQQRQQRRQRQQQQPPPQQQQQPQQRPQPPOOONNNNNNMMMMMNNNNNMONOONNNOMNNMNOMONNNNNNNNNMNMMMMMMMMLMLLLLLMMLLLMLLMMKKMMOQTUVWWVSNIDB@ABBCC@@@??BEIMPRRSSSTTSROONMLKJHGGEHJJKLLMLMMMNOOQQQRSSTUVUVVVUVTUSTRRRQQPPOONMMMMNLLKLLMLLLMKMMLNLNMMMLLLMLLMKLLMLMKLLLKJKJJJKLKLLMNMNQPQQRRQRRQRQRRQQQQQQQRQSQQQQQQPPNNONNNMMNNLMNMNMNNNNOMNMONONNNNNONNNONONNNMNMMMNLMMLNMNMMLLLLLLMMMLKLLLKLLNOPRTTUVTQNHECCCDDDEDCBABCGJNPRQQRRSTTSQONMMLKIGFGHIJKLLMMMNNOOOPPRSSUTUVUWVVVUUUTSRSQPOPPOONNMMLNLLMMLLKLLLLLLKLMMLLLLLMLLLMLLLMLKLLLKKLJKKJKKJKLMNOPPQQRRRSSRSSRQRQQQQRQQQQRRRQQQQPOONNOOOMNMMNMMNNNNNNNMNMONMNONNNMNONNNMNNNMNNMNNNMMMMMLNMMKLMLLLLMLLLKKMLLLLMNPPPRSQOMJGGEGHHGGEFFGGGJKONPPPOQSSTTRQPOLMKJHGGHJJKLLMLMNNOOOPRRSTUUUUVVVVVUUTSRRQPQOONNMMMMLMLLLLLMLLLNKMMLMMLLMKLLLMMLLLKLLLLLLKKKKKKJKKKKKLKNNNPPRRRSSSSRSSQRQRQQQPQRQRPQRQPQQPPNMNNNNNMNMNLNMNNNNMONNNNNNMNNNONPNNNMNMNMNNMMMMMMMLMMLMMMLLLLLLLLLKML