P5
256 64
255
LKLLLMLLKLKMLLLLLLJJKKJKJKJKKKKKKJJKKKKKKKJKKLJKKKKLKLKKLKJLLLLKKLMMOPRSTUWYYZYYYYYXYVUUTQPOOONMLLMLLLKKJLKLLLMLKKJJKKKKKLLKLKKLLLMLLKMLLLLLLJJIGGGHIJKMOPRTVVXXYYXXWVTQQPNONOPRTTVVVVUTRQONMMMLLLLMMMMNOOPPPQOONNNONNOOOPQQRSTTSTSTSSQPOMJHHGGHGHHHHIJIJJLKMMMLKMLLLLKKKLLKLKKKKLKLKKKJKKKKJKJJLKLJLJLKKJLKKKJLKKLKKKJKKLKKLKKLLNLNOPQTSVXXXXYXYZYXWVUSRROONMLMLLLKLKLKKLLKLKMLKJKJIKJJKJLLLLLLLLKLLMLLLLMLLKKJHHFGHJKNPQTUVVWXZXYXXUSRPNMMMOOQQSTVUTTTQPONLMMLLLLMMNNNNPPPOOOOPNONONOOPPPRRSTTTUTTTRQPNMKJIIGGHHIIJJKJKKKLLKLLLLMLKMKLKKKKLJKKKKJKKKJKKJJKJKJKKKJKKKKKKKKKKKKKKKJKKKKJLKJKLKKLKMMMOOQTTVWWXXXYYYWWXVTTRQOMMLKJLJKLKKKKJLKLLLKKJJJIIIJJJJKKLKLLLLMKLLMMLMMMMKJIHHGGHJLMPRSUVVXXYXYWWUTPONLLMLNOQRSUTTSSROONMNLLKLLLLLNNNNOPOPOPPOOOONOOOPPQRRSUTUSTSRQONMKKJIHIIJIJJKLMLMMMMLLLLKLMLLKLLKKLKKKKKKKKJKJJKJJJJJKJKKLLKJJKKKLJKKKKIKJJLKKJJKKKKLKLKLLMNPQRTUVVXXXXWWVWVUTRQOMMLKJJJKJJJKKKKJKLKMLKKIIIIHIJIJJKKLLLKLLLLLLLMLMMLKJIHGGGHILMOQSTVVXXXXXXVTSQOMLLLMMOQRTSSSRQPOMMMMLLLLLLMLNNNNOOOOOOOONNOMONOOQQQRSTTUTUTSQPOMLKIJIJJJJKMLMMMMMMLLMLLKJLKLLLLLLJKKLLKKKJKJKJKJKJJJJJLJJJJKJJJKKKJKJJJKJJKJKJKJJKKKKLLLLMOOPRSTVVVXVWWVVVUTSQOMLLJJIIIIJJKJKKKKLLKKLKKKIJIIIIIKKLKLLKLKLLLLLMLMMMLKJIHGFGHJJLNQRSTUVWWXWVUSRQNMLLLMMNOQRSSRPQOONNLLMMMLLLLMMMMONOOOOOOOOONNNOONPPQQRSRTTTTRPPNMLKJIIJMKKMMMNNNMLLMLLMMLLLLKKKKKLLKJKKKJJJJKJKJKJJKJJJKJIKJJJJJKKJKIJJJJJKKJKKLKJKKJKKKLLMOOQPSTTUUUVUUUUSSSROOLJKJHHIIIJKKKLKLLMKLKLKKKKKJIJJJLKKKLLLKLLLLMMLLLMLKKJIHGFFGHJKMOQRTTTUUVWVTTRQONMMMNMONQQRPPPONMMMLLLKLLMLMLMNLNNOOPOOOONNNNONNNNNQPRSSRSRSQRPNNLLKJKLLLMMMNNNNMMMMMMLLLLKKKLKKKKLKKKLKJJKJJJJJKIJKJKJJKJJIJJIKJJJJJKKJJJJJKJJKKJJKKKKLMLLMNPPQRSSSTSSRRRRQPOMMKKIIGHIHJJKKKKKLKKLMLMLLKKKKKKJLKKLLLLLLMLKMLLMLLLLKKIIHFFFGGHJLMNORRSTUUUTTTSRPONNNNNOOOPPPOONMMMLLLLMLMLLLLLMMMNONNOOPNNMNNMMMMMNNOPQQRSQRQQONMLKLLKLKMMNOONOONNMLLLLKMKLLKKLLLKKKKKKKLJKJJJJJJIIJJJIIJJJJJJJJIKIKIJJKKJJIJKJJJJJKJKKKKLLMNNOQQRQSQQQPPPOONNLKJHHFGGHIIILLLLMLLLMMMMMMLMKMMKLLMMLLMLLLLLLLMLMMLKLKJJIGHFEFHIHKLLNOOQQRTSSSTSQQPPOOOQPPPPOOMNLMLMKLKLKLKLLLLMMMMNNMOOPOOMMMLMMLLMNMNPPPQQQQPPONLMLLKMMLMNOOPOOOOONMMLLKLKKKMLKLKKKLKJKJJKJKKKKJJJJJIJIJJJJKJJJJJIJJIJJJJJJJJKJJJKJKKKJKLLLMMNNOOPPQPNOMMNMMKJJIHGFFFGGIJKLMLMLMMLLMMMNNONONMNMMMLLLLKLMLMMLLKLLLLKKJJIHGHFGGHIIJKMMMNOQSRSTSSRRRRRQPPPPOOONLNLMLLLLLLLMLKLKLLLLMMNNOOONOMMLLKJKKKLNMLOOPOPOOONNMLLLKLMMNMONOOONNONNMMMKLMKKKKKKJLKKKJKKKJJKIJJIJJIJJKIJJIJJKJJJJJJJJJJJIJKIJJJJKKJJKKKKKLLKMMNNONNNMMLMKLKIIHHGGFEDFGGIJLLLMNNMMMLMNNNNPOPPPNONNMMNMLMLLMKMLMMLKMKIJIHHGGFGGHIIJIJJLMMOQQRSTUTTSTSSRQQQOPNMLLJLJKLKKLLMLMMLLMMLMMONOMMNMLMLKKKJJJJKLMMNNONONNNMLLLLLMLLNNOPOOOONNLNNLMLLKKLKJKKKLKKKKIKJKKJJJJJIJJKIIJJJJKIIJIJJIJJJJIIJIJJJJJJJJJKJJKLKLKLMLLNLMMLLJKJIIHHHGEFEEEEFEGIJLKNNNNMLMMLMNPPQRQQQPOONMNMLMLLMMMMMLLMKKLJIIIHHGGGGHHIIIJIJKLMOQQRTTTTUUTSSRPQOONLLLLLKKLKLKLMKMMLLLLLMMMNOMMMNLKKKJJJIIIJKKLMMLMNMMLMMKLKKLLMMONPOOPONNMNNMMKKLLKKKKKLJKKJKKJJKJJJJJJJIIJJJIIJJJJJIKJJJJJJIJIJJJIJJIJJJKJKKJKKJKLLLLLLKKLKJJHHFGGFEEDEEEFEGHIJLLMONMMMMLLNOOQRSSRRQQPPNMMMLLLLMLLLLLKKJKJIIIHGGHIHHHIIIHIIJLLMOSSSUUTUVUTSRQQPNMKLKJKKKKLLLLLLLKLLLMLLMNNNMMMLKKKJIJIIHIIJJKKMLMMMLNKLKLKKLMNMNOONOOOOMMMMMLKKLKLLKKLJKKKKJKJKJKJJJIKJJIJJIIIIJIJJIJJJIIIJIIJIJJJJIIJJKJJJKKLKKKLKLKKMLKJJHIGGFEEEEDDDEEEEFIIJKMMNMMLMLMNOOQQSTSRRRQPPONLMMLLKLKLLKMKJJJJIHHHIIJKJIIIIHHHHJJLMOPRRSTUUUUUTRQPOMMMLJJJKKLLMMLLLLLLMMMMMMMNNNLLLKJJIIHIHHGHHIIKKKMLLLJLKJJKJKLLMNNNOONONMMMMLMLKKKKLKKKJKKJKKJKJKJIIJJKJIJJJIJJIIIJJJIJIHJIJJHJJIJIHJJJKJIJJJKJKLJLKLKLKKJIHHGGFFEEDDDDEEEFFGHIJKLLMMMLKLMMNPQRSTTTTSRQOONLLMLMLKLLLKLKJJJIJJJJJKKKKLKJKJIIIJKLMNOPQSSSTTTTSQQONNMMLLLLKLLKMKLLLLMLLNMMNMMNNNMLKKKJIHHGGGHGIIIJKKLJKKJJJJIIJJKLLLMNONMNNNMMLKLKKLKLKKLKKKKJLJJJJJJIJJIJIJJIIJJIIIJIJJIIJJJIJHJJJJIJJJJIIIJJJJKLJKKKKKKLLKKIIHHFEEEDEDEFFEEFFHHHJKKLLMLMKLLMOPQRRUVTTSRQONNMMMMKLLLLLLKJJIJJJJJLLMLMNNLKKJJKKJLLMNOOPQQSSSRRRQPNONMNMMMLLKMLLKMLMKMMLMMMMMMNNMLKKJIIIHHHHHGGGHIIJJKJKJIIJHIIHIJJLKLMMNNNMMLLLLLLKKLKKKKLKLKKKKJJJIJJJJIIJJIJJIIIIIIIJIIIJJIIIIJJJIKIJJIJJJJKJKKKJKLLLLLLKLLKIJHHGFEEEEEFDEFFGHHHJIJJKKJJKLLMNOQRTUTTTTQQOONLNMKLLLLLKJKIKJJKJLMLMONOONNNMLKKLLLLNNNOOPQQQRQQQPPPNNONNMNMMMLMKLKLMLMMMNNNNNNNMLMLJKJHIHHHHGGHHGIJHJJJJIKIHGHGHIIJKLMMMMNNMMMLMLLLKLKKLKKKKLJKJKKJKIJJJJIIIIIIIIIIIHIIIIIJIIIIHJIIIIIJJJIJKJJKKJKKJKKKLLMMLLLLKIIGGFFFEEFFGGGGGHGHHHHIIJJIIJKLOOQRSTUTSSQPPONMLLLLLLKLKLKLJJJKKMNNOQQPQQOONMNLLKLLLMNNNNOPPPQQOOPOOOOOOOONNNLMMLLMMLMMMNNNNNNMLMLKKIIHGHGGGHGGHIJIIJIJIJHHGFFGGGHIJJLKLMLLLLLLMMLKKLKKKLKKJKKJJJKJIJJJJKIIJIJIIIJIJIIIJIJIJIIJHHIIIJJJJIJIIIJJJKIKKKLLMMNMNMMKKJIHGGGFFFFFGHGGGGHGGHFHGHHIIKLMMOQQSTUTSQQPOONMMLKKLJKLKKJKJKLLMNPPQRRRRRQPQNNMLLKLLLLLMNMOOOOPNONNPPPQPQPNNNNLMLLLLLMMNNNNOONMLLLLJJHHIGGHHHHIHHHIIIIIIHGGFFFFGGHHIJKKKLMMMLLLMLKLKKLLKJLKKKKJJJIIJJJJIJJIIIIJIJIIIIIIIJIIJIJJJJIIIIIJIJJJIJKJJJKKKKLMKMNNMNMMMKJIHHGHFGGGHHGGHFFFEFEFFGGIIJKKMNQQRTSSSRQPONMMLMMLLLLKKKKJKLLMNOQQRSTSSSQQQOPMMMLLLKLLLLMLMMNNNONOPPQQQPOPONMMNLMLLMNNNONNOONMMLKJHHHHHHGHGIHIIIIHIIIIHHHGFEEEFGGGHIJJKKLKLLLMMLLLLLKLLKLJKKKKIIIIKIJJIJJIHIIIIIJIIIIJIHHIJIIIIJIIJJIIKJIJJIKJKKKKKKKKMMMMNMMOMKKJJHGGGGGHHHGFGGFFEEDFFFHHIJKKMOPRRRSSRQQOONNMLLKMKLLKKJKJKKLNNPQQRTTTTTSRRQPOMMLKKLKKLLMLMMLMMMNOPQRRRQPPONMMKMMMNMMMNNOOONNOLLKJJIHHHHHHIHHIJJJIIJJIHHGGFFGFEEFFIIJJJJLLLLLLLLLLLLKKKKKJJJKJJJJJIIIIIIIIHIIJIIHIJIHIJIJIIJJIIJJIIJJIIJIJJJJJJKKKKKLLLMMMNNMMMLLKIIHHGHHGHHHGGFFEEEDDFFGIIJJLLNOQRRSRSQQPONMMMLLLKLLJKKJJJJKLNOPQRSSTTTTSRRPOMLLKJKJKKJKLLKLLLNNOPQRQRRQPONNMMLMLLMMNNOMONMNMMLJJIIIHGIHHIJJJKKJJJKIJHIIGHFEFFFGGGIIJKKKLLLLLLLLLKLKKLKKKKKJJKJKJIIJIIJIIIJIIJIIIJIIHIIIIIIJIHHIJIHIIIJIJIIJJJJKKKLMMLLMMMMNMLLKKJKIIHIHGGGGGGEEEDDEDEFHIIJKLNOPPRRSSQQQPNNNMLLLLLLMJKJIKKJLLMNPQQQRSTSSSRRPONLLKKJJKJKJKKJIKLLMOPPRQRPPPOONMMMLLMMMNNMNNNNNLLKJJIJIIJJIKJKJLKLKKKKKKJIHHGHGFGGHHHIIJKLKLLLLLKLLLKLLLLKKKKKKKJJKIJJJIJIJIJIHHIIIIJHJHIIIIIJIIIIIIIIIJJIJJJJJKKIKKKKKMLLLLLLMLLLLKKJIIIHHHGFGGEFEEEDEEFGGIJKKLNOPPSTSSRRROPNNMMKLLKKLLJJJJIKKLLLNOOPQSRSSTRRQONLLKKJJIJIJJJIKIKLMNNOPQPQPPNNMLKLMLLMMNMNNOONMLLKKJJIIIIIJKKKLLLLLLLKLKJKJJIIHHGGHHIIJJJKKKLLLLKMLLLLKLLJKKKJJKJJJJJIIHIIIJJIIIIIIHIIIJIIJJIIIIIJHIHJJJIIJJJJJJJKKJKLLKLKLLLLMLLLKKJJJJJIHGHGGFFEEFEEEFFGHJKKLNNPQRRSTSSSQQPNNNNLMKLLKKJKJIJJIJKLMMMNOPRRRSRRPNMMJKJJJJJJIIJIHIJKLMNOQQQPONNMLLMLKLMMMMNNNNNMNMLLJJJIJIJKLKLLLMNLNMMMLLKLLKKKJHIIIIIIJJKJKKKLLLKLLKLLKLLKKKKLKKJJIIIIJIIIJHJHIJIIJJJIJIIHJIIJIIJIIHIIIIIIJJJJKJKJKKKLKLJKKKKJIJJIKKKJJIIIIHGGGGFFEEEDFFGHIIJLMNOPQSSSTTTSQRONMNMMLLLKKLJJIIIIIIIIJKLMNOOQSRQRQQOLKJJIIIIIIHHHGIHJKLNNPOPOONMMNLKMKLLMMLNNNNMMMLKLJKKIJKKLLLMMNMNOOMONNNMMMMLKLKJIJIJJKJKKKLLKLLLLLMLLJLLKKKKKJKJJJIJJIIIIIIJIHIIIIIJHIIIIIHJIJIIIIIIIIIJJJJJJKJKJJKKKKKKKJJJIJKJKKLLLLKIJHIGFGFFFFFEEFFHHIJLLMOPQQSTTUTURRQPONMMMLMLKLKKJIIIHGGHGHIIKKMNOQQRQQOOMLKJJJIJIHHHGGGGJKKMNONNNMNMLMLMLLLLMNLNNNMLMMLKLLJKJLKMLMMNOPOOOPOOOONOOONNLMLKKLKLKKJKJKKKKLLLLKKMKLLJKJLKKKKKIJJIIJHIJIHJIJIIGHIIHIIIJIJIIJIJJIJJIJJJIJIJJKJKKJKKKKJJIIJIIIIJJJKLKKKKKJJHHGGGGGFFFFGHHIJKMNOPQRTUUTUUTSQPPNNMMLMLLLJKIIHHGGGFGGGHHKKMNPPRQPOOMLKJJJJIIHGFGFFGHIKLMMNNNNMMMLLLMLLKLLLMLMMMLMLJKKJJKLLLMMNONOPPPPPPPPOPOPPPPOONMMLLKKKJJKKKKLLKKMKLLKKJJKJJJKIKIJIJHHJIJIHIIHIIIIIIIIIIIIIJJJJIJJIJJIJJKJJKJJKJKLKKJJKJIIIIIHIJJKKMLLKKLLIIHHFFGFEFFFHHIJJLLMOPQRRUTVVUTRQPOOMMMLMKLKKKJIIHFFFEFDGFGIKLOOPRQPPNNLMKIJIHHHFGEFFGGHJKMMMMMLLLLLMLLLLMLMLLLMLLLMLLKKKLLLLMMNOOPPPPPQQQQRQQRQQQPQQOONNMMMLLKKKJLLMLKLLKKKLLKKKJKKJJJJJIJIIJIHIHIHIHIIIIIJIIIIJJIJIJIJJJJIJJJJKJJJKKJKKKJKJJIHHHHHIIKKLMMLMLKLKIIHGFGFFGFHGHIIILLOOPPSSUUUUUUTRPPNNMLMKLLLKKJHHHEEEEEEEGHIJMNOPQRQPOMMLKJJIIHGFFDEFFFHIILKLKLLLLLKKLMLLLKLMNLLLLMKLKKKKKLLLNNONOQOQQPRQQQRSSRSRSRQQQQPNMMLLMKKKLKMLKKLKLKLLKLJKJKJKJKJIJIIJIHIIIIJIIIIIHJIJIIJIIIIIJJIJIJJJJJKKKKKJKKKLLKKJJIIHIHHHIIKLNNMMNLLKKJIHGGGFGFGGHIIJLLMMOPRSUUUUUTSRPONNMMLLLLLKJIIHGGFFFDEFGGKKMNOPQQQQQONLLJJIHFGEEDCDFGGIIIKLKKJKJKKMKLKMMLLLLLLKLLKLKKKLKLLMMMNNOOPPPQQRQRRTSTTTTSTSRQPPNNMMMKKKKLLKKKLKKKLLLKKKKJJJJJJIJIIIIIIIIIHIIIIJIJJJIJIJIJIIJJJJKJJJJJJJJJJKKKKKKKKIJIIHHHGIHJLMMOOONNMMKIJIHGGGGGGGHIHJJKLLNOQRTTVUURSQQOMMNLLLKMKKKKJHIHEFEEFHGIJMOOPQRSQQQONMKJJIGFFDEDDCDEFGGHIIHIIJJKJKKLLLKMKLMLKLLKJKLKKLLLLNMNOOOPPPPPQQSSTTTUVVUUTTTSRQQOONMMMMKLLKLLLKKKKJKKKLKKJKJJJJIIJIJJHIIIIIIIIIHIJIIIJIIIIJKIKJIJJJKIKJJKJKJKLKJKJJJIGGFFHHHKKMMNONPONLKJIIHHHHGFGGGGHHHJKLNOPRSTUUTSSQOONNMLLKLLLLKKIJHGGGFGGIIJLNOPQSSRRSQQONKLJJHFEDCCCBDDDEFGGHGHIIJKJJLLKKKLLLLJJJKKKJLKKLLLLLNMNNNPOOQPQSRSTVUUVVWUVUTTSRRPPONNMNMLLLLMLLLKLKKLKKJKJJJJJIJJIIJIHHIIIIJIIIIJIIJIIJJIKHJIJIJJKJJJKKKJKLKLLLJKJIKIIFGGGGIIKLNNOOOONLLKJIHHIGGGGGHGGHIIJKMNOQSSSSSRQPOOMMMMLLLLLLKKJJIIHHIHIKKMOPQSSTTTSSQQONMLJIHFEDCAABCBDECFEFEGFHJJKJJKLMKKLLKKKKJJLKKJJKLMLLNMMNNNMNPPQRSTUVUWWXWVWUVTTSQRPOONNMMLMLLLLLLJKKKJJKKKKJJKIIIJJIIIJJIHIIIIIJIJJIIIIIJIIKJIJJJKKJKJKLJKJKKKLKKJKJJHIGGFGFGHKKMOOOPONMLKKJJHHHHHGHHIFHIIIJKMNQPQRRSQQQONNMMMLLMLKKMKKKIJIJJKJMMOQQSSTTUUSRRQQOMLJIHHEEBCAABBABCCCDEFFGHJKKJLLLLLLKKKKKKKKJKLLLLLMMMMLLMLNNOPQSRTUVVWWWXWWVUVUTTRQRPOONNMLMMLLKLKKLLLKLKKKKIJKIJIIIIHJIIIIJIJIIJJHIIJJJJIIJIJJKJJIKKKKKLLLKKKLKJKJJJIHHFFFGGIJLMOOPPPNMLJIIIHHHHHGHHGHGIGIJJKLMOPPRPPQONMMLMLLMLLLMLLKLLKKLLMLOPPRSTUVVVUUSRRPONLKIIHFDCBBBBACBBBCCDDFGHJKLLKLKLLKKLKKJKKKLKKLLLMMLMLMLLLNMNOPQRTUUXXXXWWWWUWVTUSSRRQPONMNLLKLMLKLLKKLJLJKJJJIJJKJJIIJIIHJIIIIIJHIIJJJJJIIIJIIJJJJJJKKKKKKLKJLLKKKJIHHGGEEFHHJKLNNOOOMMKKJIIHHHIHHGGFGGFFFGIJKMNOOOPOOPNMLNLLLMLKMMMMMNMNMMNNOQQQSTUUVVVUTTSQPNMLLJIHGDDCCBBABAAAABBDDFGJIKKKKLLLLLLKKKKKKJKLKLMLLMMLMLLMMNNOPPSSUVVWXYYXWVVWVTTUSRSQPPOMMMMLMLLKLLLLKKKJKKJKIKJIIIIIJIIIIJIIIIIIJJJJIJJIIJIKKJKJJJKKKKKLKLLKKKKLKJJIHGFFFFGGHJLNONONNMLKJHIHHHHHHIGGGFEFGHHIIKLNNNONNMMMMMLLLLMMLLMLMONOOOPORQQSSTUUUVUUTTQQQNONLKJHGGFEDCCCCB@@ABBCDFGHJJKLLLLKLLKKKKLKKLLLLMLLMLMMLKLLMMNNOQRSTVWWXXYXWXWWUUUTTSSQPOONNMMLMMLLKLLKLKLKKKJKJJJIJJIIIIIIIIIJJIIJJJIJIJJJJJKIIKKKKKKKKLKKKLLLLLKKJKIHHFFFFFFHIJKMMOMMMMKJJIIIIHHHHGHFEFEEEFFHIJLLLMNNNMLMMMKLLLLLMMMNNOOQPPPRQRRSRSTUTTUSSRROPNNMLLKIHHGHEEDDCCB@AACCDFFIJJLLKLLKKLLKLLJLLLLLLLLMMMMLLLLLLLNMOQRTTVWWWWWVWVVVUUUTTTRRRPPONMNMMMLLLLKLLJKKKKJKKJKIJIJJIIIHIIJJIHJJJJKJIJJJJJJJKJJKKKKKLKLLLLLLLLJKKLIIHHFFEFGFHJJLMLMLLKJIJIHHHGHHHGFGEDCDEEEFHIJKLLMMMLMLLLMLMMLMLMMNOPOPQQRRSRRSRSSSSSTRSRPOONMMLLJKJIIHIHGFDDCBBACDEGGIILKKLLLMLKLMKKKLMLLMNMNMMMMMMMKLKLLNOPRSTUVVVWXVVVVUUUUUTTSSQQPOMNMMLLKMMLLKLKKJLLKJKKJJJIIIIIHIIIIJHIIIIJJIJJJJJJJKJKKKKKKKKLLKKJLKMKLKKKJJHGGFFGFGHJKJLLMLKKJIIIHGIHHGGFFEDDCDDCDFFGHILKKKMLLLLLLMLLMLMMMOOOPQRSQSSRRQQRRRSSRRPPONNMMLKLKKLLKJKKIIFEDCBCCFDFGIJKLKMLLLMLLMLMMLLMNMMNONOONMMMLKKKLMNPRRTUUVWVVVUUUUUUTTTTSSRQPPNMNMMLLLLKKLLKLKKJKKJJJJJJIJIIIIJJIIIJHIIIIJJJIJJJKJKKKKJKLLKJKKKKKMLLLKKKJIIHHGGFFFHIIJJJKJJJJHIHHGGGHGFFFEDCBCCBCCEFGHJJJKLLLKLLLKMLLLMLMOOOPRSRRRRQQQPPQPPPQPOOMLLKLKLKKKMLNMMLLJIGFDDCCDEFHHJKKKLLLLLKLMLLLLLMMONNOOMONMMMLJLLLLNPPRSTUVUVUTUUTTTSTUUSSSQQPPNMMMLMLLLKLLLLKKKKJKJJJKKJJJJIIIIIJJIIIIJIJJJJJKKJKJKJKKKKLLKLLKLMLLMLKLKKKJHIIGFGGHHHIIKJJJJJIHHHGGGGFGFEEDBBBBBBBDDEGHIIJJJLLLKLMLKLLLLMOMOOPRRRSSRPPPONOOOONNNNMMLKKKKKLLMNPPPPPMKIFFEDCDDGHIKLKLMLKLLKMLLMMMNMNNOOPQPPPOMMLKLKLMNNQRRTUSUTUSSRSTSTSTTSSQRPPONNMMLLLLLKKKKLLLLKKKJJJKKJJJIIJJIKIIJIJIIJJJJJJKKJJKKLJKKKKKMLLLLLLLKLLKKKKIJHIGHHHHHIIIJJKJJIIIGHGIFGFFFECCCBBAAACBDDFGHIJJKJKLLKKLMLKLKMNNOOPQQQRQQPOONNMMNMMNLLKLJJIJJLLMMPRRSRPOMKIIEEDFFGHIJKLLLLLMLMMNMMNNNNPPOPPOPPPONMLKKJKKMOQRRSTTTSSSRSQRSRRRRRRRRPPONMMMLLKLMMLKKLKLLKKKJLKJJJJJJJJIKJJIJJIIJJJIJIKJJKKJKJKKLKLLLKLLLLLLKMLLKLKKJJJHIHIGIIIJJJJJIIIIIHHGGFFGEDDCCCAABAABCDFGGIIHJKKKLLKMLLLMLMNNOOPOPQQQONNNMLLKMKLLLMKJIJIIIJKMOPSSTSSQNKJHFEEDEGIIJKKLLLLLMMMMLMNMNOPPPPPPQQPONMLLKKLMNNPQRSSSSSRRRQQQRRRRRSRQQPOONNMLLMLLLMLMKKLLLKLKJKKJJJKKJIIIJIIJJJJKJJJJJJKKKJKKKLLKLKLLLLLLMLLLLLLLKKKKKJIIIHHIJIJKJJJJIKJIIIJIHGFFFEDDBCCBBBBBBDEFGHIJIJKKLLKLLLLLLMNMPOOPPQPPONMMKJKKKKKKKLJKJJIIIIKMQPSTUVURPMKIGFEFFHHIJKLKLKLLMLMMMNNNOPPPQQRQQQPPNMLLJJJLMNOPRRRRRSQQPPPQQPQQQRRQPPOONNMMLLKLMLLLKLLLLKLKKJKJLKKKJIJJJJJJJJIKJKJJKJJKKJKKKJKKLKMLMKLKKKLMKLMLLLKKLKIJIJJJJKJKKJKKJJKJJIIHHGGFDFFDCCCBAABBBCEFFGHIJJKKLKKKMLMMNMMNOPPPPPOPNNMMLJKJKKKKKJJJJKIHIJKLNPRTUTTRONKHGFEEGGHJKKKKMMMMLMMMNNOOPPQQQQSQQRPPNNLKJIJLMNPQPRRRQRPPOPOOPPPPPQPPPOONNMLLMLMKKLLLKKLLLKLJKKKKJKKJJJJIJJIJJKIJKJJJIJLJKJKLLJLLKMKKLMLMLLLLLLLLKLLKJJKKJJKKKLLLKLLLKLLKKJJJIGGFFFEEDDECCCCCDDEFFGHIIJJJLLKLMKLMLLMNNOPOOONOMMMKKKJJJJKKKLKIJIIHHIKLMPQQRSSRPMKJHFFFFHIJJLLLLLLMMMMMNNOOPQRSRSRRRQQPNMMKKKLLMNPPPRRRRQPPOOONNNOOPPOPOONNNMMMLLMLJLLLLKLKLKKKLJKKKKKJJJKKJJKKJJJJJKJJKKJKJKLKKKKLLLKKLMLLLLLMLMKKLLKKKLKJJKKKLMMMMMMMLMMLLKKKIIIHHGFFFEEDEDDDDDEEEGHHIJJKLKLLLLLLMMMMNONOOOOMNMLKJKKKIKKLKKKKJJIHHIIKLNPPPPQPNNLJHGFGGGIJKLMKLLLLMMNNNPOPPPQRRRSSRRQOONLLLLLLNOPQQRQPQPPNNMMMONNNOOOOONNNMMLLLKLMLLLLLLLLLKLLLLLLKKJKJJKJJKKJJKJJJJKKLJKKLLKKKLKMLLMLLKMLLLLMLLLLLLKLLLKKLLLMNNNNONONNMOONMMLKKIIGHGGGFFFEFDDCFEFFFHHIJJKKKLMLMKLLMMMNOOOONNNNLLKKKJKJKKKLKLJJIHHIHIJLMMOPOOONLKJHHGGGHIJIKKLKLLLNMMNOOPQRRRQSSSRRQQPPNMLMKLMNOOPRQRQOOONLMMMMMNMNOOONNOLMMLKLNLLLKLMLKKLLLLLKKLLKKKKKJJJJKJKKJJKKKKKKKKKKKKKLLKLLKLLLLLLLKKMLMLKKKMLKLKKLLMMONOPPQNPPPOOPONMLKJHIHHHHGHGFFFFDEFFFHHIJJJJKKKLLLLLMKLNMNNOONNNLLLKKKKKJKKKLKKKJIHHGHHIIJKLMMMMLKJJGHHGHHHJKLKJMLLMMNNNOOQQQRTRSRSRRRQPONMMLKLMMPPPQQRQPONMLLKKLLMMMMMMNMMMMMMMMMMLMLMLMLLLKMLLLKKKLKKKLJKJJKJJJKKJKJKJILLKLLLLKMLLKLLLKMLLLLLMKLMLLLLLMLLLLMMNOPPQQPQQQQPPPOONLLKJIIHIIJIIHIFEFFGHGGHIJIKLKKKLKLKKLLMMMMNNNNMNMNLMKKLJLLLMLLKJJJHGGGGHHJJKKKLKKKJJHHHIHIIJJLLLMLLMMNNNOPPPQSRSSSSSQRQOOOMLLMLMMOPRRQRQONNMLKKKJLMMMLMLMMMMMMMLMLLMMMMLLLLMMLLKLKKKKKKKKKKJJJKJJJLKKJJKKKKLLLKKKLLLLLLLLLLMLLLKNLMKLLMMLLMLMOOOPPRRSSRQRRRQQPONMLLJKIJIIJJJHGFFGGFGGHIIKKJKKKKLLLKLLLMMNMMNNNNLMLLKLKMKLLLLMLLLJIIHHGHHHIJJJKKKKJJJIHIIIJJKKKLMMMMMMMONNPQQQRSSSRRRSQQPONNMMMMNOPQQRQQRPONLKKJJIJKKLKLLMLLMMKLLMMLMMLLLMLMLMLLLLLKLLJLJKKJKKKLJKJJJJKKKKLKLKKLKLKLLLLLLMKLLLLLMMLLLMKMLLMMNOPPPQRSRRSRSSRRQQQPPNMLLKLKKKKKKJIHGHGHHHHIJJKKKKLLKLLKLLKMNMMMNNMMLMMLLLLLLMLMNMMMLKKIHHHHHIJJJJKKJKJKKKJIIJJKKKMLLLLMLMMNOOQQRRSRSSRSRRQQPNPNMMLNNOPQRRQQQONLLKJJJJIIJJKKLLKMKLLKMKMLLLMLLMMLMLLLLLKKKKKJKKKKKKJKKLKKJKLKLKKKLLMKLLLLKMLLKKLLLLLLLMMLMMMMMMMNNNPQPRSTTSSSSSRRRQQQPNONMMLLLKKKKJIIIIIHIJJJJLLLLLLLLKLLKLMLMLNNNNNMLMMLLKKKLMMNMNMMLLJKIIIIIIJKKJJKKLJLLKLKKKKLJLMMLLLMLMNOPPQQQRRSSSSRRQPQOOOONNMMOPQQRRRQQPMLKJIJIIIHIIKIKLKLLLMLLLMKLMMLMLLLMLLKLLKLKLKLKKJJJJJLKKKKKKKKKLLLKKKKMLMLLMKLLLLLLLLMLLNLMLMNNNNOOPQRRSSTTTTTSSSRSSRQQONNMLMLMMLKKKJIIIIJJKKKKLLLLMMMLMLMLMMNMNMONNNMLLKLJJJKKLMONONOMNLKKJJKKLLKKKKLMMMMMMLLLLLLLLLLLNLMMNNNNPOQPRSRSRRRQQOQOOONMMNNOORRRSQRQOMLKJHHHHGHHIJIIJKJJLLKLLMLMLMLMLLMLLLKKLKLKLJKKKKKKKJJKLJJLKKLKKLLKLKLLLLLLLLLLKLLLKLLKLLLMMMNOOPPPQRRSTTUUTSTTSSSSSRQQPPOOONLNMMLLKKJJJKKKLKLLLMMLMLLLLMKLNLMLNMMNNMMLLKJJJJIKLLNNOOOOONLMLMLKLLLMMNMNNONONONNNNNMMLMLLKLMLMMPOQRQPRSQRRQQPPOOONNNNNOPPRQSQRRPOOMKJIHGGFFHGHIJIJJKKKLLLLLLLLLMLLLLLKLKKKLKLLLKKKKKKKKJKKLKJLKKKLKKLLLKLLLMLKLKKLKKKLLMLLLMMMNOOQQRRSSTTUUTTUSSRSSSSRRQQOPOOONMMMMKLLLKKLMMMMNMMMMMLLMLLKLLLKLLNNNMNMMLLJIIIIIJKMMNPPPQQOPONNNNONOONNOOPQQQQQQPOONNMMMLLMMLLNNOPPPQQQRQQRPQOPPOONNNOOOQPRRSRRSPOMLKJHFGFFFGGGHIIIKJLKKLLLLLMLLLLLMLKLMLKKKLKKKKKKKJLJKLKLKKKLLLKKKLLLKLLKLLLLMKKLLMLMLLKLLLMNOOOQRTTTUUUUUUUTTSTSSSSSRRRPPQPOONOMNMLKLLLMMMNNNNMNNMMMNMMLMLLLMMNNNMMLKLKIIHHHHIJLNOPRRRRQRRQPPPOPOPOPPQRSTSTSRRQOMNMMMLLLNMMMONOOPQQQQQRPPOOOOOONMOOOPQRRSTSSQPPMMLHHGGFFEEEFGHHIHJKKKLKLKLLLLLMLMMLLLLLKKLKLKKKJJLKKKJJKJKKKKKKJLKLLKLKLLLLLLKLLMLLLLLLLLLNNNPQSRTVUUVVVVUUUTTTSRRSSSRQQQPPPNONMMMLLMLLMNNOOOOONNNMMLLLMKMMMLMLMMMMLKJJIHFHGGIKLNOQRRTTSTTSTRRQPPPPPQRSTTUUTTRQQPONMMMMMMMMNONOOOQQQRQOPPOONNMNONNOPPQRSSSSRRPONLKIGFFDDEEFFFGHHJJJJLLKLLMLLLKLLMLMKLLLLKKKKKKKKKKKKKKKJKKKKKKKKLKKKLLLLLLKLMLKLLLLKLLLMMMNNOQSSSUVVWWWWWVVUUTTRSRRRRQQQPPOONNNNMMLLLLLNMNOPONOONMMMMLMLLMMLLMMMNLLLKKIGGGFFHIJLMNQSRTUVTUUSSSRRRPQQRSUUVVWXUTTRRPNMMMLLMMMNNMNOPPPQQQPOONONNNNNNPPQQRRSSRTRSPOMLJHFGDDCDEDFGGHIJKJKKLKLLLLMLMMLKLLKMKLLKKKKKKKKIKKKLLJKJKKKKLKKKLKLKLMLLMLLKKKKKLKLLKLLLLMOPQSTUUWWXXWWWWVUUUTSSRRQQQRQQOONNMNMLLMLLLMMMNNOOOOONMNLMLKLLMLLMLMMLLKKKJHHEGFGIHJMNQQRUUVUWWVUUUTRRQQRRTUUVWWWVUTRQNOMMLLLLMNMNNOOOQPOOPPPNNNNNNOOOOPPQQSTSTSSRPONKJHGGEEDEEEFGGGHIJJJKKLKMLLLMLLMKLLKKLKKLJKKJKKKKKKKJJLKKJKKKKKKLLLLKJKKKKLLKLLLKKLLLKLLLLNNPPTTUVWYXXYXXWWVVUSRQSQPQQPPONMNMMMMMLMLMLMMMMNNNNONNMMMMLMLLLLMLLLMLMLKKIHGGFFGHIKMNPRTUUVWWXXWVUSQRQPQRSTVVXWXWVUSQOONMMMMLMLNNNNOOPPOPPOOONNMNNMOPPPQQSTTSTSSRQPNLJIGFEEEDEEGFGHIIKJLKLKLLLLKLLLLLKLLLKKJLKKKKKJKKJKLJKLKLKKKLLKKKKKKJLKLKLKLKKKKLKKKKLKLMMMNPQSTVWXYYYXYXYXWVUTSRRPQPPOONNNNMMMLLLKLMKLMMMLMNMMNNNLLMKLMKLMLMLMLLLKKKIIHGEGHIJLNOQRTUWWWXXYWVUSSPQQPQRSUVWXWXUUSRPNNMLMLLMMMMOONNPOPPOPOONNNNOOOOPPRRSTSTTTTSQONLJHGFFEFEFFHGHHIIJJJLKLLLKLLLLKLLLLKKLJLLKLLLKJJKKLKJJJKKLKLKJKKKKLLLKLKKKKKKKLKKKLLKLLLLMMOORTTVVXYYYYYXYXWVUTSRPPPPONNNNMLLLLLLLMLLLLLKLMLMLLLMMLMLMKLMLMLLMMLLMMKJIJHGGGGIJMNQQSVVVXWYXWXWUSQPOOOPRRTVUWVVVTSPPOMMLMLMMMMMNNNOOPPPOOOMONNNNNOPPPRSRTTTTTSRQPNLKHHGFGFGGGHHIIIJJKLLKL