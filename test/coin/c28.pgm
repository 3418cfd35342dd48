P5
128 64
255
MLKKLLLLLKKKLKKKKJJJJJJJJIKJJKKKKLLMMMMMMMNMMMLLLKKKJJJJJJJJLKLLMMMNOPQSSSTUUUVUUUUUTSSRQQPPONONMMMMMLMLLMLLLLMLLLLLLLLLLLLLKLLLLLKKKLKKLLKKKKKKKJJJJJJJKJKJJKKLLLLMMMMMMMMMMLLLKKJJJIJJJJJKKLLMMNNOOPQQRSTTTUUUUUTTTSRRQPPOONMMMLLMMMLLLLLLKLLLLLLLLLLLLLLLLLLLLLLLLKKKKKKJJJJJJJJJJJJJKKLLKKLLLLLLMMMLMMLMLLKKJJJIIIIJJJJJKLLLMNNNPPQRRSSTTTUUTTTSSRQQPOOONMMMLLLMLLMLLLLLLLLLLLLLLLLLLLLLLLLLLLLKKKKKKJJJKJJJJJIJJKKKKKKKLLLLLLLLLLLMLLLLLLKKJJJJIIIIJJJJKKLLMMMNOPQRRSSTSTTTTSSSRQQOONNNMMMMLLLLLLLLLLLLLLLLLLLLLLLLKLLLLLLLLKKKKKJJJJJJJJJJJJJJJJJKKKKKKKLKLKKKLKLLKKLLKKJJKJIIIIIIJIJKKKKLMMNNPPQQQRRSSTSSSRSQQPOPNNMLLLLKKLLLKLKLLLLLLLMLLLLMLLLLLLLLLLLLKKKJKJJJJIJJIIIJJJJJJKKKKKKKLKKLKKKKKKKKKKJKKJKIIIIIHIIIIIJJKKKLLMNNNOPPQQRRRRRRRQQQPPONMMLLLKLKKKKKKKLLLLLLLMLMMMLLLMLLMLLLLLLLLKKKKJJJJJIIJIIIIIJJJJJKJKKKKKKKJKJKJKJJJJJJJIIIIIHHHHIHIIIJKKLLLMNMNPOPPQQQQQRQQQPOONNMMLLKKKJJKKKLKKLLLLLLLMMMMMMMMMMMMLMLLMLLKKKKKKJJJJJIIIIIIIJJJJJJKKKKKJJJKJJJJJJJJJJJIIIIIHGHIHHIIIJJKKKLMMMNNNOOPPPPPQPPPOONNMLLKKKJJJJJKJKKKKLLLLLLMMMMNMMMMMMMMMMLLMLMLLLKKKJJJIJIIIIIIJJJJJJJJJKKKJJJJIIIIIJIIIJIIJHHIHGHGHHHIIIIJKKLLLMMNNNOOOOPOOONNONMMLLKJJJJIJJJJJKKKKLLLLMMMMMNNNMNNMMMMMMMLLLLLKKKKJJJJJIIIIJIJJJJIJJJJJJJJKIJIIIIIHIIIIIJHIHHHHHGGHHGHIIJJKKLLLLMNNNNONONNNNNMMLLLKKJJIIIIIIIJJJKKKKLLLMMMNNNNNNONNNNNNMMMLLLKLKKKKKJJJJJJIJIIJJJJJIJJJIJIIIIIIHHHIIIHIIHHHIHHGHGGHHHIIIIJJKKKLMMMNNNMNONNNMMMLKKKJJJIIIIHIIIIJJJJKKKLLLMMMNNNNOONNOONNNNMMMMKKKKKKKKJKJJJJJIJJJIIJIIJIIIIIIHHHHHHHIHHIIHHHHIGGGGGHGHHHIJKJKKLLMMMMMMMMNNMLMLLKKJJIIHIHHHHHHIIIJJKKKLKLLMMNNNOOPOOOOOOONNNMMMLKLLLKKKKKJKJKJJJJJJIIIIHIHHHGHHGHHHHGGHHHHHHHHHGGGGGGGHHHIJJKKKLLMLMMMNLNMLMMKKKKJIIIIHHHHHGHHIIHIJJKKKLLLLMMNOOOPOOPPOONNNNMMMLLLLLKKKKKKKKKJJJJJJIIHIHHHHHGHHHGHHGGHHHHHHHHGHGHFGGHHHHHIJJJKKLLLLMMMMMMLMLKKKJJJIHHHHGGGGHGHHIIIJJKKKKLLMMMNOOPPOPPOPOONNNMMMLLLLLLKKLKLLKKKKJJJIJIIHIIGHGHGGGGGHHHHHIIHIGHGGGHFGGGHGGIIIJKJKLLLLLMMMMLLLLKKJJIIIIHGHGGGGHHHHHIIIIJJKKLLMMNNOOPPPPPPPOOONNMMMLLLLLLKLLLLLLKKKKJJJIIHIHGGGGGGGGGHHHHHHHHIHHHGGGGGGGGGHHHIJKKJKKLLLLMLLLLLLKLKJIJIIHGHGGGGGGGHHHHHIIJJKKLLMMNOOOPQQPPPPPONNNMMLLLLLMMLLLLLLLLKKJKJJIIHIHHGGGGGGHGHHGHHHIHHHGHHHHGGGGHHHIHIIJJKKLLLLLLLLLLLKLKKJJIIHHGHHGGGGGGGHHHHIIIJKKKLMMNOPPPQQPQPPPPNNOMMMLLLLMLLMMLLLKLLLKJJJIIHHGGGGGGGGHHHHHHIIHIIHHHGGHHGGGGHHHJIJJJKKKKKLLLLMMLLLKKKJJIIHIHGGGGGGGGGGHHHHIIIJJJKLMNNOOPQQQQPPPONONNMMMLLMMMMMMMLLLLKKKJKJIIIHHGGGGGGGHHHIIIIIIIIHHHGGGGGGGGHHHIIJJKJKLLLMLLLLLLLLKKKJIJIIHHHGGGGGFGGGGHGHHIIJJLLMMNOOPPQQQQPPPPONNNMMMMMMMMMMMMLLLLKKKJJJIIHHGHHGGHHHHHIIIJIJJIIIIHHHHGGGGHHHIIJIJKKKKLLLLLLLMLLLLKJJJIIIIHHHHHGFGGGGGGHGHIIIJKLMMNOPPPPQQQQPPOONNMMNLLLMMLMMMMMMLLLKKKKIIIIHHHGGGHHHHIIJJJJJJJIIIHGHHHGGHGHHIIJJJKKKLKKKLLLLLLLKKKKKIIIIIHHHHHGGGGGGGGGHHHIJJKLLNNOPPQQQQQPPPOONNNMMLMLLMMMMMMMLLLKKKJJJIIIHHHHHHHHHIJJKJKJKJJJIHIHHHGHHHGHHIIIJJJKLKLLLLKLLLKLLKKKJJJJIIIHHGGHGGGGHGGGHGHHIJKLLNNNOPPPPQQQPOOOOOMMMLMLLMLMLLMMMLLKJKJJIIHHGGHHHHHHIIJKKKKLKKKJJIIIHHGHGHHHHIIJJJKKJKLLLLKLLLKKKKJKKKJJIIHIIHHHGGGGGFGGGHHIJJJKMNNOOPQQQQQPQPPOONNMMLMLMLMMMMMLLKKKKJJIIHHHHHHHHHIIIJJKLKKKKKJJJJIHIHHGHGHHGIIJJKJKKKKKKKKLLKKKLKKKKKJJJJIIIHHHHGGFGGGGGHIIIJKLMNNOPPQQRQQQQPPONNNNLLLLLMMLLMLLLKLJJJIIHHHHHHHHHHIJJJKKKKLLLLKKJJIHHHHGGHHHHIIIJKKKKKLKKKKKLLKKLKKKKKKJJJJIIIHGHHGGGGGHGHHIIJKLLMNOOQQQQQQRQPOOONNMMMLLMLMLMLKLLKKJJIIIIHHGGHGHHHIJJJKKLLLLLLKJJIIIHIHGHHGIIIIJJKKJKKKLKKKKKKKJKJKKKKJKKJJJIIIHHHGGGGGGGHIIIJKKLNNOOQQQQQQQPPPPONNMNLLMLMMLLLKKLKKIJIIHHHGGHGHHHHIJKKKLLLMLLLKKJIIIHHIHGHHHIIIIJKKJJJKKKKKKKKKJJKJKKKKKKJJJJJIIHHHHGGHGGGHIJJKKMNNOOPQQRQQQQPPOOONNLLLLMLLLLLLKKJJJIHHHGGGFGGGGHHIJJKLLLLLLLLLKJIIIHHHHHHHHIIJJJJKKKKKKKKKKJJJJJJJJKKKKKJJJJIIIHHHHGHGGHHIIIJKKLMNOOQQQQQQQPPPOONNMMMLLLLKLLKKKKJJIHHHGGGGFFFGHHIIJKKLLMLMMLLKKJJIHIHHHHHHIIIIJJJJKKKKKKKJKJJJJJJKKKKLKLKKJJJJIHIHHHGHHHHHIIJJKLMNOOPPQQQQQQPPNONNNMLMLLLLLLKKKJIJIHHHGFFFFFGFGHHIJJJKLLMMLLLKKJJIHHHHHHIHIIIJJJKKKKKKJKJJJJJJJJJJJJKKKKKKKKKJJHIHHGHHHHHHHIJJLLMMOOPPQPQRQPPPOOONMNLMLLKKLLKKJKJIHHHGGFFFEFFFGGHHIJJKKLLLLLKKJJJIIHHIHHIIIIIJJJKKKKLKKKJJJJJJIIJJJKKKKKLKKKJJJIIHHHGHHGHGIIJKJLMMNOOPPPPQPPOOOOONNMLLKLKLLKKJJJIIHHHGFGFEFFFFFGHHIIJJKKLLLLKKJJIIIIHHHIIIIIJJJJKKKKKKJKKJJIJIIJJJJJKKLLLKLKJJJJIHIHHHGHHHHHIJKKMMMNOOOPPPPPOONNNNMMLMLLKKKKKJJJIIIHHHGFFFEEEFFFHHHIJKKKLKKKJKJJIIHIIIHHJIIJJJJJKKKKKKJKKJJIHIIIIJJJKLKKLLKLKKJJIIIHHHHHHGHHIJJKLLMMMOOOPOOOOONNMMNMLLLLLLKKJJJJJIIHGGFFFEEEEFFFGGIIIJKJKKKKJIIJIIHIHIIIIJJJKKJKKKKKKKJKJJIIJIIIIJJJJKKLLKKKKKJJIIIHHHGHHHHHHIJJKKKLMNNNOOOOOONNNMMMLLLLLLKKKKJJIIHIGGGGFEEEEFFFFGHIHJJJJKJJJIJIIIIHIHIIJJJJJKKLKLKKKKKKKIJIIIIIIJJJKKKKKLKKKKJIIIIHHHHHGHGHHHIIJKKLLMMNNNNONNNMMMMMLLLLKKKKKJJJIIIHGGGFFFFFEFFFFGHHIIJJJIJJIJIIHIHIIIIJIJKKKLKKKKKLKKKKJJIJIIIIIJIJKJLKKLKKKJJJIIHHHGHHGGGHGHIHIJJKLLMMMNNNNMNMMMMMLLLLKLKKKJJJJIIHHHHFGFEEFEFFFGGGIHIIIJIJIIHIIHIJIIJJKKKKKLLKKKKKKLKKJJIIIIIIIJJJJKKKKLKLKKJJIIIIHHGGGGHGGGHHIIIJKLLLMMNMMMNMMMMLLLLLKKKKKKKJJIIIIHGGGFFEFFFFGGGGHHIJIIIIJIIHIIHIIJJKKKKKKLLLKKKLKKKKJJJIIIIIIIJIJKJKLKKJJJJIIIHHGGGGGGGGGGGGHIIJJKKLLLLLMLMMMLMLLLLLKKKKKKJJJJIIIHHGGGFFFFFFFGGHGHIIIHIIHHHHHIIIJJJKKLLLLLLLLLLKKKKKJJJJIIIIIIIIJJJKKKKKKJJJJIIHHGGGGGFFFGGGHGIIIJKKKLLLLMMMLLMLLLKLLKKKKKKKKJJJJJIIHGGFFFFFGFGHGHHHIHHIHHHHHHIIJJJKKLLMLMLLMLLLKLKKKJJJIIIIIIJJJKJKKKKKJJJIIIHHHHGGGFFFFFFFGGHHIJIJKKKLLLLLMLLLLKLLKLKLLKKKKKJJJJIIHHGHGGGFGGGGHHHHGHIHHHIIIIJJJKKLLLLLMMMMMLLLKKKKJJJIIIIIJIJJJJKKKKKKJJJJIIIHHHGGGFFEFEFFFFGGHIIIJJKKKLLLLLLLKKLLLLLKKKKKKKKKJIJIIHHHGGHGGGGGHGHHHHHHHHHIIIJJJKKLLLLMMMMMMLLLLKLJKJJJJIIJIJJJKJKKKKKKKKJJJIIHHGHGGFFEEEFEFFFGGHIIJJJKKKLKKLKLLLLLLLLLLLLLLLLKKKKJIIIIHHGGGGHGHHHHIHHHIIHIIIIJKLKLMMMMNNMMMLLLLLLKKKKKJJJJIJJJJJJKKKKJKKJJIIHIHHGGGFFFEEEEFFFGGGHIIIJJKKLLLLLLLLLLLLLLLLLLLLLLKKKKJJJIHGGHGGHHGHHHHIIHHHHHIIJKKLMMMMNNNNMMMMMLLLKKKKKKJJJJJJJKJKKKKKLLKKKJJIIIHHGGFFFEEEEFEFFGGGHHIIJJKKKKLLKLLMLLLLLLLMLMLMMMLLKKKJJJIIHHHHHHHHHHIHIIIIIIJJJKLMLMMMNNNNMMMLMLLLLKKJKKJJJJJKKKKKKLLLKKLKKJKJJIIHHGGFGFFEEEEFFFFGHHIIIIJJKKKKLLLLLMLLMLMMNNMMMMMMLLLKKJIIIIHHHIHHHHIHHIIIJIJJKLLMMNNNNNNNMNMMMLLKLLKKKKKKKKKKLKLLLLLLLLLLLKJJJIIHHGGGFFEEFEEEFFFGGHHIIJJKJKKLKLLLLMMMMNMMMNNNNNNMMMLLKJJJJHIIIIIIHIIIJIIJJJJKKKLMMMNNNNNNNNMMMMLLLLKKKKKKKKLLKLLMLLMMLLLLKLKKKJIIHGHGGFGFFFFFGFGGGGHIIJJJKKKLLLMLLMMMMMNNNNNNNNNNNMLMLKKKIJIIIIIIIIIIIIIJJJKKLMMMMNNNNNNNNNMNMLMLLLKLLKKLLLKMLLLMMMNMMMMMMLLKKKJJIIHHGGGGGFFFFGGGGHHIIJJJJKLLLKLLMMMLNMNONONOPOONNNMMLLKJJJIJIIIJIJIJJJJJKKKKLMMMMNMNNNNNNNNMMLMMLLLLKLLKLLMMMMNNMNNNNNNNMMLLKKKJJIIHGHGGGGGGFGGGHHIIJJJKKKKKKLLMMLMMMNNOOOOOOOOOONMMLLKKKJJIJJJIJJJJJKKKKKLLMMMNNNNNONNNNMMMMMMMLLLLLMLMMMMMNMNNOPOOOONONNMLMLKJJJIIIHHGGGGGGGHGHHIIJJJKLKLKKLMMNMMNNNNOOOOOPPOONNNMLKKKKJJJJIIJJJKJKKKLLLLLMNNNNOONONNNMMNMMLMLLLMMMMMMNNMNOOOPOOOOPOOOONNMMMLKKKJJIIIHHHHHHHHHHIIIJJJKKKKLKLMMMMMNNNOOPPPOPPOONMMMLLKJJJIJJJKJJJKKKKLLLMMMMNNNNNNNNNNNMMMNMMLMLMMLMNNNONOOOPOPPPPPPOPOOONNNMLLKKKJJJJIIHHHHIHIHIIIJJJJKKLLLLLMMMNNNNOOOOOPOOONNNMMLKKKJJJJIKJJKKKLKLMLMMMMNNMNNNNNNNNNNMMMLMLLMMMMNNNNOOPOPPPQQQQRQQPPPPOONNMMMKLJJJJJJIIHHHIIIJIJKKKKKKLLLLMMMMNNNNOOOOPPOOONNNMMKKKJJJJIJJJJKLLLLLMMMNMNNNNNNNNNNNNMMMLMMLMLMMMNMNOOOPPQQQRRRQQRQQQPPPPONNMMMLLLJJJJJJJIIIJJIJJKKKKKKLLLKLLMMMMNNOOOPPOOOOONMMMLKKJJJJKJIJKKKKLLMNMNMMNMNNNNNMMMNMMMMLMMMMMMMMMNNOOPPPPQRRRRRRSRRRQQQQPPOONNMMMLLKKJKJJJJJJJKKKKKLLLLLLLLLLMMMNNOOOOOPOOONMNMMKLKJJIIIJIJJKJLLLMMNNNNNNNNMNNNMMMMNNMMMLMMLMMMMNNOOPPQQRQRRSSSSRRRRRRQQPPOONNMMMLLLKKKJJKKKJKJKKKKKKLLLLLLLMMNNNNNOOOOOOOONMMMKKKJJJIIIJJIJKKKLLMMNNNNNNNNNNMNMMMMMLMMMMMLMMMMNNOOOPQQRRRSSSSSSSSSRRRRQQQPOOOMNMMMLLKLKKKKJKLKKKLLLLMLLLMLLMMMNNMOOOOOONONNMLLKKJJJJIIIIJJKKKKLLMNNNNONNNNNNMMMMLLMLLLLLLLLLMNNOOPPQQSSSSSTSTTTTTTSRRRQQPPOOONNNMLMLKKLLKKKKKLLLLLLMLLLMLLLMMMMNMNONNOONNMMMLLKJJJIIIIIIJKKKLLLMNNNNOOONNNNMMMLMLLLLLLLMLLMMNNNOOPQRRSSSTTTTTTSTSSSSRRQQPPONOONMNMMLLLLLKLLLLLLMLLLLLLMMMMMLMLMMNNNNNNNNNMMMKKJJJJIIIIJIJJJKKLMMMNNNOOONNNNMMMLLLKKKKLLLLMLMNNOOPPQRRSSTTUUUUTTUTTSSRQQQPPPONNNMMMLLLLLLLLLLLMLMMMLLLLMLLLLMLMLMMNNNNNNMMMLLKKKJIIIIJIIJJJKKLLLMNNNNNONNNNNMLMLLLKLKKLLLLLLMNMOOPQQRSSTTUUUVUUUTTSSSRRPQPPOONONMNMMLLMLLLLLLLLLLMLMLMMLMLLMMLLLMMMMNNNMMLLLLKKJJJIJIIIJJKKKKLLNMMNNNNNNNNMMMLLLKLKKKKKKLLLMNMNOOPPQRSTTUUUUUUUTTTTSSRQQPPOOONNNMNMMMMLLLLLLLLLMLLMLLMMLLLLLLLLMLMMMMLMMLLLLKKKJIJIJIIJJJKKKLLMMMNNNNOONMNNMMLLKKKKKKKKKLLLMMNNOPPQRRSTTTUUVUUUUTTSRRRRPPOOONNNMMMMMLLLLMLMMLMLLLLLLMLLLLLLLLLLLLLMLLLLLLLKKKKJJIJJJIJJJKKKLLLMMMMNNNNNMMMMLLKKKKJJJJJKKLLLLMNNOOPQQRSTTUUUVVUUTTSSSRRPOPONONMNNMMLLLLLLLLKLLKLLLLMLLLLMMLLL