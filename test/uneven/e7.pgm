P5
256 64
255
MLKKKLLKKJKKLKLKLJKKKJLJJIKJJKJJJJKKKJKJJJKKJKKKKKKKKJKKLJKJMKLLMMLMOPQSRSTTTUUUUTUTTSSRQQPPONONMMMMMLMLLMKLLLMLLMLKLLLLLLKMKLLMLMLKLMLLMLKKKJJJJJJJKLLMOOPPQRRSTSTTSSSSRRRQRQQRQRQRRQQPPOOONNNMLNMLLLMLNPQSRSQQNLJKKKNOQRSSTTUUWXYZYXUQMIECACBCEFHHIKJKKKLLLLLLLLMLMLLKKLLKKKKKKKKKKKKKKLLKJKKKKJJKKKKJKKJKKJJKJKJJKJJKKLKKLLLLMNNNPPPRRRSSSTUUTUUTTRRRPPOONNMMMMMMMLMLMLLLLLMLLLMLLMLLLLMLMLMLLLMKLMLLLKKKLJKIIJIJJLLMNNOQRRSSSTTTSSRSQRQRQQQRQQRRQQQPPOONNLMMLLJLLLMNNQQSSSSQOMLLLMOOPQRTTVWYZ[[ZZYURNJGEDDDFHJKLMNMNLLMMLLLLLKKLKKKKKKKKLKKKKKKJJJJKJKKJJJKJKIJJKJKKJJKKJKKJLKJKJKKJKKKLLKLLMMNMPPQRQSSSSUTTSSTSSQQQOOOMMMMLLMMLLLKLLLKLLLMKKLLMLLLLLMKLLLLMLKKKLKLKLJLLJJJJJJIKJLLMMNPPRRRTTSSTTSRRQQPQQPRPQQQQQRQQOOONOMMLLMMLLLMMOPQRSTSRPOMNNOPPQRRTUVXYZ[\[ZXVRNKHGFFFIJMNOPQPPOMLLLLLLLKLKMKKKLKJJMKKKKKKJJKKKJKKJJKJJJJJKIKJJKJJJJJJJJKJKKKKJLKKKLLMMLNNNOQPQQSRRSSTSTSSRQQPOONNMMMLLMLLMLLLMKMLKLLMMLMLLMLLMLLLLLMLLLLMLLMLLLLLKJKJJJJKJJKKLMOOPRQRSTTTTSTSSRQQQPQQQQQPQRPPPPOONONMMMMLLLLLLNOPRSUSSRPPNPPOPQRSSTVVY[[\\ZXVROKIGGFGHLNOPRRRPOMMLLLKLLMLKLLLKKKKJJKKJKKKLJJJKJJKKKKJJKJJJJKKJKJKKJKJJKJIKJKLJKLKKKLLLMMNNNOOQRQRSRSSRRSSQQPPONMMMLLLLKLMLKKLLLLLLMLLMMMLMLLLLKLMLLLLLLLKLLKKLLLKJKJKIJJJJJKKLMMOPPSQSSTSTSRRRRRQRPRPQQQQOOPPNOONNMMMMLLKMLMLLMMOPRSTSRRPPPPPPQQRRSTUWZ\\\ZXURNKIGFFGIKOQRRSRPONMMLKKKKMKLKLLLJKKKKJKKIKKKKJIKJJJKJKJJKKJJJJKKJJKJJKKJJJKKKKKKLKKJKKLLLMNNNPOPOPRRRRQRRQPPPPNNMMMLKKLKJLKKKKKKLLLLLLLMLLMMLLMMLMLMLLLLKLLKLLLLKLKKKKJIJJJIJKKLNNOPPQRRRRRSSSSRRRQPPPPRPPPQPQOONNNOOMMLMLMMKLKKKLMOQQSSSRQOPONNPPQQRRTVXZ[[ZXTQMKHFEFGHKNRRSRSQPOMMMLLMLKLLLKKLKKKLJLKKKJKKJKJKJKJJJIJJJJJJJIIJJJJJKJJKKJKKKJJKKKKKLLLLLMNMNOOQNQQPQRPOPPONONNMLMLLJKJKKJJKKLKKMMLLLLLNMMMMMMMLMLMLMLLLLLLMLLKLKKKKKKJJJIIJJJJMLMNOOPQQRRRSRRRRRQQPQQPPQQOPOPOONNNNMLMLMLLKLLLKKKLNPQRRRQQONNMMMNNOPOQSWXYYWVSPMKIGFEFILNQQSSRROOMLLLLLLLKKLKKKLJLLKLKLJKKJKKKJKKIJJKJIJJJJJKJJKKJKIJJJJKJKJJKJJKKKKLKKMMMMMNNOOOPPPOPOOOOONNLMLKKKKKJKJKKKKKKLLLLLLMLMMNMLMNMMMMMMMLLLLMLLKLKKLKLKKJJKJIIJJKJLLLMMNOPPRQRRRQRQQRRQQQPPPPOONONOMMNMNMLLLLLLKLKJJJJMNQQPOPOONLLJJJLLMMOQSTUUTSQPNMJIGHHIKOQRSTTRQOMLLLLKKKKLLLKKKKKKKKJKJKJKJJJKJJKJJJJJKJJJIJJJJJJJIJJKKKJJKKKJKJKKKJLLLLLLLMNNNOOOPOPONNNMMLLLKJKIJJJJJKKKKKLLLLLMMMMNONNNMNNMMNLMNLLLLLKKLKKLKKKKJJJJIJJJJKKKKLLNNOOPQQQQRQRRPQQQPQPOPPOPOONNMOMMLLLLKLKKKKKKJIJMNPPPONNMNLJIHHHIJKLNPQRRQPOONLLJIIHJKNQRTUTSROMNLLLLLKKMLLLKLKKKKJJJKJKKJJKKJJJJIJJJJJJKJIJJJJJJJJIJJJJJJJKJJKKKKKJLLLMNMMMMNNNNNNNMLMLLLLKJJJJJHJIIIJJKKKKLLMLMMNNMNNNNONNNMNMMLMLLMMLLLLLKLLKKKKIJJJJJKJJKKMNMMOOOPPQQQRQRRQQPQQPQPNOONONMOMNLMMMMLLLLLLKIJIJLNONONMMLLJIGEEDDFHILLNPNNNMNNOONLLKLMOQSUVUSQNMLMKKMLKKKLKKLKKKKJKKJKKKJJJKJJJJJJKJJJJJJJIJJJJIJJJIJJJJJKJKJKKKKJLKKLKKLLMMMNNNMMNMNKKLKKJIJJIHHIIHIIJJJJKLLLLMMNNNONPOOOONNNNMMNMMLKMLLLLKKKLKJJKJJKJJKKLLLLLMMNMNNOPPQQRQRQQRQPPPOPOPOONNMOMLMLLLMLLLMLJJIIHKLNPPONLLKKKIEC@BADFGJKLMNLLLMNPQNNLLMNOQRTTURPNMMMKKKLLKKKJKJJKKKKKJJKKKJJJJIJKJJJIIIJJKJIIKKJKJJJJKJKJKJJJJJJKKJKKKJLLLMLLMMNMMMMLMMLKKJJIIIIIIHHIIIHJJJKKKLLKLMNMONOOOONONOONNNNMLLLMLMKLLKLLKJJKKKKKKKKKKLMLLLMNNNNOOQPPQQQPQQQPOPPOOONONLMMMLMLMKLLLLJKKJHGIMOOPONLKLLJIFC@?ABCEHJLLLKLLMOPPONMMOPQRTTSSRPNMLLLLKKKKKLLKKKKKKJKJJJJKJJJJJJJJIIJJIJJJIIIJJJJJJJJIJIJIIJKJJKKKJLKKKLLLLLLMMNMMMLMLLKKJIJJIIIHGHHHIHIIKJJKKKKLMMNNONOPOOONPONMNNMMMMMLKLKLKLKJLKKKJKKKLLLLKLLLMMMMMNMNOPPPQPQQPQPPPPPONPOMONNMMMMMLLKMMLLKJJJJJNNPPPNLMLLLJGCA@@BCEHJKLLKLKLOONMNLMNQSRRRQQONNMLLMLMKKLKLLJJLJKLKKJKKKJKKIJKJJJJJJKJJIJJJJJJJIIJIJJJJKJIJJIJJJJJKLJJJLKLKMLLMMLLLKKKKJJKHIHHHHHHHHIHIIIIIJJLLLLNNNNNOOPPPOOPOONNNNNKLLKMKLLLLLKLKLKKKLLLLLKLLLLMLMNNNNOOOOOPQQPPOOPOPPNNNMMMMNMMLNLLMMLLLLLKKLMNPQPONMKKLKKHDCAABCEGJKLMLLKLMNLLKKLMQQRRPPONMNLLKMLLLLKLKJLKKKKKJKJJJJJJJJJIIJJJJJJJJJJJIJJIJJJJJIIKJJJJIJJJKJJKJJKKLLLLLKMLMLKLKKLKJJJJHIHGHGGGHGIHGIJIIJKKLKLLMNNOOOPQPPQPOOMNMMMLMMKLLLLKKLLJKLKLLLLLLLMLMLMMMNMMMNNNPOPPPPPPQPOOOONOONNNMNMMMMLMMLKLKLMMMNNOPPPOLKIKLLKIGDCBDDFGJLMMLKJJLKKJHGJLNOQONOOMMMLMMLLMLMLKJKLLJKJLKKJJJJJJIJIKIJJIJIHJIIHJIIJIIIJJJIIIJJJJJJJJJJJJKKKKLKKMLLLLLLKKKKJKJIHHIGGHFGHGHGGHGIIIJIKKKLLMNNOOOQPPPPPPOOONONNLLMKLKLLJLKKLKLKKMMLMMLMMMMMMMMMMMMNNOOOOPOPOOOPOOOOONNMMMMLKMLLMLLKMMLNNOPQRRQPMJIHIKKKIFEEDDDGGIJJMKKJIIHGEEEEHKMNNMMLNLLLLLLLLLMLKJJJKKKKJJKKJJKJJJKJJIJIIJJJIJJKJJJIJIJIJIJIJJJIIKJIJJJIIJJJKKKKMLKLLJKLKJKJJJJHHHHHIGGGGHHGGHHHJJIJJKLLMNNOONPPOQPOOOPONNMNMMLLLLLLKJKKLLLMLLMLNNMNNNNNMMMNMMNNMNNONNNNOOONOOPNOOONNNMLMMMLLLLLMMMNORSSRQPNLHFEGHHIHGFEFEGFGHJJLKKIHGFDAA@@DHJKJLLLMLMLLLLLMKLKLLLLKKKKKJKJKJJJKJIJIIKJJIJJJIJJIIJIJIIJIJJJIJIJIJKJJJKJKKKKKKLKLMKLKKLLLKKJJJIHHHIHGGGGFFGGGHHHIHJIJJKLMMNOPOQPPPQPQPPNNNMMMMLLLKKKLKKLKKLMLLMMNNONONNNMMMNMMMNNMMNNMNNNNNNONOOOMNNNNNMMMLLNLLLLLNORTTTSPPLJGCDCEGGGGFGFFFFGHHJLKJHHDB@=<=>AEGJJJKLMLLMLLLMLKKKLJLKKKJJJKJKIJJKJJIIJJIJJJJJIJIJJIIIJIJIIJIJKJIJIKJJJJKJJIJJJJLKLLKKKLLKLKLKJIIIIHHHHHGGGFGGHGIGHIIJJJKLLMNNOPQPQQPQPPPPNNNNMMMMLKKKKKKKLLKLMNNMONONMOONNOOMMMMMNLMMMONNNNOMNMNNOONNNMNNMLLLMLKLMMNPRSUTSQOMHEC@ADEFFFFGFHHGGFGIIJIHEC?=;9;=@CFHJJKLLLLLMMLLLLLLKKKKKKKJKJKJKJJJJJIIIJJIIIJIKIIJIJHJIIIIIIIIJKIJJJJJJKJJJJJKJJJKKKKLLKLLKJKJIJIHIHHGHHGGGHHGGHGHHHIIJJLLMNNPPPPQQPQQPOPOOMMNMMLKLLJKKKKKKLLMMNOOOPNONONMONMMNLLLLMLLMMMMMLMNMNNNNNNNONNMLMMLMKMLLMMORSUTSQOLIECAACDEFFGHHHHHHHHHHIHGEA>;9::;>BFGIKLMMMMLLMLLLKJKKKKKLKKKJKJJJKJIJJJJJJJJIJIJIJIIJHIJIJJJJJIJJJJJJKJJIJKJKKKKKKJKLKKKKKKKKLJKJJIJIIHHHGGHHGGGGGHGHHIJIJKLMMMNOOPQPQOQQPPOOOMNMLKLLKLKJKKKKLKMMMMOOOOOOOOPNNNNMMLMLLLLLLLLMMMNNMMNNNNMNMNNNMLMMLKMKMMORTTSSPNKIFCABBDEFHHHJJJKIHHIHIHHDA?=::9;>BEHJLNMONMMKKMKKLLKKKKKKKKKJJKKJJJJJJIJJJJIIIIJIIIIJJIIHJJJJJIIIJJIJJJJIKKIKJJJJKKLLKKLLKKLLJKJJIIIIIHIGHHGHGGFGGGGHHHJKJKKMNNOOPPPQPPQPQPPOOMMMLLKLKKKJJKKJKKMMLNONOOPOONNONNMMKMLKLLLKKKKKKLLNMNNNNNNNONLMMLMMLLLLMNPRSTRQPNLIFDCBCCFGHIJKKJKKJIIHHHHEBA?>;<=@BDIJLMNOOMMLMLLLKLKLKJKKJLJKJJJKJIIJJIIJIJIJIIIIIIIJJIJJJJJIJIJJKKJJJJKJKJJJKJKKKKLKKJKKJKKKKKKKKJIJIJHHHHIGHGGGGGHGHHJIKKLLMNOOPQQQRQPPPOONNMMMLLLLJJKJJKKLKKLLMNMOONPOOPPOMNMMLKLJLKJKKKLJLJKMMMMNMNMNMNLMLMMLLKLMLMOPRSRQNMLIGFEEEFFHIJLLLMMLKJJIIJIGFDCA???BDGHJKMNNNNLMLMLMLKKLMKKLKJJKKKJJJJKJJJJIIIJHIJJJIIIIIIKJIJJJIJIIJJJIKJJJKJJJKKKKKKKKKJJKJKKJKKJJJKJIJIIIIIGHHGHGGGGGIHIIKKLLNOPOPQPPQQQPPPOONNMMMLKLKKKKKKJJKKKKLMNNNPOOPPOONNMNLLLLKJKJJKKJJKKLLMLMMNMMLMMMMMMLMMLLKNOPQRRPMMJHFGGGIHIJKLMMOONNLMKKJKJJKKIGEDDEFHIJKLMMMMLLMLLKLKLLKJKJLKKKJKLKJJIJJJIJIIJIIJIIIJIJIIJIIIJJJIIJJJIJIJJJJJJKKKKJKLJLJKJLJJJKKKJKKKIJJIJIHIHGHGGGGGHHHHHJJKKMMNOOQQQQQRRQPPOOMMMMLMLJKKJJJKKJKJKLMMNNONNOOPOOONNMNKLKJKIJJJJIJKKKLLMLLMMMLMMLLLMMLLLLMMNPQRQPLKJGGGIKJKMLLOOPQQQPNLLMLMNMOONMLJIIJJIJJJKLLLMLMLLLLLMKJKKKJKKJJIKKJJIIJJIIIJJJIJJIIIIIJHIJJJIJIJJJJJJKKJKJJKJILKKJKJKJLKKKJKKKJJKJJKJJIJJIIHIHHGGHHGGIHHIJKKLMNNOOPQQQPQQQPPONNNMMLLKKKJJJKJKKJJKLKLMMNNOPONOONNNMMLKJKJJIIJIIIIJKLKKKLLLMMMKLLNLMLMLLMLNPQPQNLJHHGHJLMNNNOPRSSSSRPONNOOOQSSTSQPNNMLJJJIJJJJKKLLLMKKLKKKKKKJKJJJIJKJJJIJJIIJHIIIHJIIJIIIIJJIKJIIJJIJJJJKJKJKKJKKJKJJKKJJKJKJJKKJJKJKJJKKJJIIIHHHGHGGHGHHHJJKLLNMNOPPPRPQQPPPONNNMMMMLKKKJJKJJJKJKKLLLNNPOOOOOOOMMMLKKKJJJHIIHIHJIIJJKKKLLLLLLKKLLKLKLLLMLNOONMJIGGHIKLNPPQQRSUVVTTQPPOPQPRTVVVUSRPOMIJIHIIJKKLLMKMKKLKKKJKKKKKJJJJKJJJJKJJIIIJKJHHJIIIIJJKJJIIIIJJJJJIIJKJIKJJKKKKKKJJJJJJJKJJIJJKJJKJKJJJIIIIGHHGHHGHHIIIJJLLLNNOPQQQRQQQPPOONMMLKLLKKJKJIIJKJJJJJLLNMOONPOOOONOMMKLKJIIIHIHHHIHHIJJJKKKMMLLLLLLKLLLKLMMNNNMKJHHHIJLMNPPSSUUVVVUTSQQQQQSTUWXVWWTRNLIIHGFGHJKLKLLLLLLLLKJLKJJJJJKJJJJIIJJIJIIIJIHHJIIJIJIKIIJJJIIJJJJJJJJJJKKKKKJKKKJJKJJJJJJJJJJJJKKJKJJJIIIHIIHHGHGHHIJIJJLLMMNNOQPQQQPPOPOONNMMLMKLKJLKKJJKIKKKKKMMONOOPOOOOOMNMKKJIIIHGGHGHGHHIIIJJJJLJLKKKLKKKLLLMMLMMLMLKIIJIKNOOPRSTUWVWUUTSTSSTSSTUUVXXVTQOKJHGFGHIJKLMLLLKLKLLJKKKJKKKKJJKJJJIIJIIIJIIIJJJIIHJJJIJJJJJJIJIJJJKJJJKKKKKJKKKKJJKJJJJJJJIJKJJKJJKJKKJJIIHHHGGHHHHIIJJJKLMMNPPOPPQPQPPONOONNNKLKLKLKKJJIKJKKKLLMMNOPOPPPQOPNMLLLLIIIHHHHGGGGHHHIIIJIJJJKLKKLKLLLLKLKLKKKKIIJJLMMOQOQRTUVWUTTSSRSTTUTTUUWVWVTSOKJGGFGGHJKLKLKLLKKJLKLKKKKKJJJJJIJJIIJIIJIIIIJIIJIIIIIIIIJJJIKKJJKJJKJKJJKKJJJIJKIJJIJIIIJJJJIJKJKLKKJKKJKHIHIHHHIHGIIIIJKKLLNNNOOPPQPPOPONONMMMLLKKKKJLKKJKJKKLMMNNOOQPPOPOOOMMLKLJIIGGGFGFGGGHGHIIJIJJJJKKKLLLLKLKKJIJIJJJJJKLMOMNNPPSTTTRRQQRSUUVWVVVWVWWWTROLJIGGHGIKLLLLKLLKKKJLKKKJKKJJJJKJKJIJIJIIJKJJJIJIJJJJJIIKJJIJKKKJJJKKKKJJKKKKKKJJJJKJJIIJIIIIJKKJKKKLKJKKKIIIIHHHHHHIIJIIJKMLNONPOOPPPOPONONNMMLLLKKKKJKKJKKKKLMMMOMOPPPQPPPPONMLLKJIIHGHGFFFGFFGGHHHIIIIKKKLLKKLLLKJJIHJJJKKKLMLNMMLLOPRPPPNNPQRUWXYXXWWWWWVUTQMLKJJKJJJKLMLLLLJMLJLKKKJJJJJJJIJKIJJJJIIJJIJJIIJIKIJIIIJIIIIJJJJJKKKKKJKMKKJJKKKJJIIIJHIIIIIJJKKKKKKLKLJIJHHIHHIGIHHHHIJJKLMMMNOOOPOOOONONMMMMMMLKLLKLLLKKKLLLMMNNNPPQQPPPONONMLKJJIIIGGGGFFFFFGGGGHIHIIJJJKKLLKLLKKKIIIIJKKLKMLMLKJJKNNNMKKLNPSUXZ[[ZZXXWWWWVTQPPMNLLLLLLLMLLKKKLKKJKKJKJKKJJJJJJJIIIJJJJIIIJIJJJJJIJIJIJKJJJJKJJJKKKKKJKKJKKKKJKJIIIJJHIJIJIKJKKKKKKKJJJIIIIIIHHHGGIHHJJJKKLNMOOOONONMMNMMMMMKKLLLLKLLLMLLLMNNOOOPPQQPQPPONOMMLLKJIHGHGFFFFEEEGGGGGIIJJIKKJKKLLLMKKHIHIJKKKLLMNKJHIIJLLKIHIKNQUYZ]\\\YYYYXWWVVTSSQONNLMLLLKLLKLLLKKLKKKJJJIKJIJJJJJIJJJIJJJIJJJIJIJIIJJJJJIJJKKKKJKKLKJLKLJKJJJJJJIIHIIIIIJJJJJKKLLLJJJJIJHHHHHFHHGHHIIJIKKLLMMONNNNNOONNLLMMKLMMLKMMLLMMLMNNNOPPPPOPQQQPOOMNMLLJJIIHGFGFGGFEFFHFHGHIIJIIKKKKKLLKKJIHIIIKLLLMLLJJHHHIJJIIGIKMRVY\]]^][[ZZYYXXXXVUURPPMLLLKLKKLLKKLKJKKKLJKKJJJJIJJJIJJJJJJJIJIIJJJJJJJJJJKJJKKJJKIKJKJLJKJKJJJJKKIJJJIJIIJJJKKKKKKLKKKJIIIIHHGHHGHHGHHHIJKJKLLMMMNNNMMMNMLMLMLLLMLMLMMMMNMNONOOOOQQPQQPQOOONMMLLKKJIHGGGGFFEFGFFFGGHGHIIIKKKLLLJKKKJIHJIIKKLLLKKIIHHIKJIHIILPUXY\^]_]\\[ZZYYYXYZXVTQPMLLLLKLLKKLKKKLKKKKKKKJJJJJJJKJJJJJJJJIJJIIJJJJJJKKIJJKKKKKJKKLLJKKLKLKJKKJJJHIHIIIIIJJJIJKKKLKKJJJIJHIHHGHGGGHGHHHIJJJKLLLMLMMMNLMLNMLLLKLMMMLMNNMNNNNOOOPPPPQQQQPOOOONLLLLKKIHHHGHFFFEFGGFFGHHGHIJJKKKKKKLKJJIJIIIIJJKKKLKJIJKJJIHIJMPTWZ\]]^\]]\ZYZYXZZ[YXVRPNMLMLLLLKLKKKLKKKKKKJJLKJJKJJIJJJIJIJIJJIJJJJIJKJJJJKJJKJJKKJKJKKKKKKKKKKJKKJIIIHIIJIJJJJJKKKJLKJJJIHIIHHHGGGGGGGGHHIIJIKKLLLLMMMMLMMLMMLMMNMMMMMNNONOOOPPPPPQPPPPOOONNNMLLLKJIJIHHHHGGGGFFFFFGHHIIKKJKLKLLKLLKJJJIJHIJJLKLLMLKLKJIJKJNQUXZ[[\\]\\[ZYYXXYYZZXWSQNMMKMLLLKLKKKKKLKLKKLJKKIJKKKJKJJJJKJJIJJKKJIJKJJJJJJJJKKKKKKJJKLJLLKKLKJKJJJJIJIHIIHHJJJJKKKKKJKJJIIGGHHGGGFFFFHFGGHIIJJJKLLLLLLLMLLLLMMLMNNNMNNNNOPOOPPPOPOOOQPOOPOONNMLKLKKIIJIIIHGGGFGGFGGHIGIJJJJKKLLLLLLMLJKJIIIJJLMNNNNMLKJIIIKNQUWYYYZ[[[YXWVUVVXZZZYWTQOLMKMLLLLLLLKLJLJKLLJKKKKJJJIJJJJJJIJJIIKJJIJKJKJKJKKJKKKJKKKKKKKKKKKLKKKKJKIIIJIIIIIIJJJJKKKJLKJJJIJHIHHGGGGFEFFFGGGHHHIJJKKLKMMLLLMLLMLLMMNNMNOONOOOPOPOOPPOPPOPOMMNMMMLLKKLJKJIJJHIHGFFFGFGGHGIJJJKLLKLKMMMLLKKKJIKJKNNPQRPOMKIFFGILPTXXWXXYXXXUTSSSUUYZZYXTQOMLKLLMLLLLKLKKKLKKKKJJJJKKJJKJIKJJIJJJIJIJJJJKKIJJKKJJKKJKKKKKKLLKLKLLKKJKJIIJJIJIIJIIJJKKJJJKJIJIJIIHHGHGGGFFEEEEGGGGHHIJJJJKLKLKMLLMMLMMNNMNNNOOOOPPOOOPPPONPOONNMMMLMLKKKKLKKKJIIJIIHGGHFGGGHIIJJKJKKKLLLLMMLMJKKKMNORSTUSQNKIFDEGKPSVVVVVWWUTRPOOPRTVZZYWSROMMMLLLLKKKLKKKJKKKJKKJJKIJJJJKJJIJJKJIJKJKIJIIJIKKKLJKKKKKLKKLKKKKLKKKKKJKKIKJJIJIIJJJJKKKKJJKLJIJIHIIHGGHFEFEFEFGEHFGGHHJJJKKKLLLLLKLLLLMMMMNOOONOOOOPOPOPOOONNONNMMMLMKLKKKKKKLKJIJIIIHHGGGHHHHIJJJJKKKLMMNMMNMMMMMNORSVXWUSMJFECBFINSUVVUUVTSRNOMMOQTVXYXUTQNMLMLMLLMLKLKLLLKKKKJJKKKKJJKJJJJJJIKJJJKJJKJIIJKJKKKJKJKJLKKKLLKKLLLLLLKKKKKJIJJIIJJIKKJKJKKKKKJJJJKIHHGGHFGFFFEEFFGGGHHIIIJJJKKKLKLLLMMMMMMMNOOONOPOOOOONNONOONNMMMMMLLKLLLLKLLLKKJKJIIHHHHGHHHIIJKKKLLKLLKMMNOONNNNOQSUWXXVTNJFDAADHNSUUVUTUSRPMLLLNQTVWXXTRONMLLLLLKLKLKKLLKLLKKKKKKJKJKJKJJJJJIJJJJJKJJJJKKKKKKKJKKKKKKLLLKKKKLLLLKKKKKLKKJJIJJJKKKLKKKLKLKJJIJIIIIIGGFFGFFFEDFEFGGGGHIIJJKKKKLLKLLLLMMNNMNNOONPONOOOOONMONNMNLLMNLLLLLLKKLMLLKKLKJIHIGHHHIIIJJJJJKKKLLMMOMOOOOPPQRTUXXWUSNIEB@@CGMSVVVUTUSRQNLMLOQSVVVUSQPNMMMLLLLLMLLLLKKLKLKLKKJKKKKJJKKJKKJJJJJKJKJJJJJKJJKKLKJKKKKKKJLKKLKLJLLLLKJKKKJJJJKKLKLKJKKLLLKKKKKJIJIIHGGFHEEGEFFFFGGHGHHIIJJKLKLKKKLLMNMMNNOONONONONOOMNNLMMLLMKKLLLLLLKLLLLMLMLKLKJJJHHHHHIJIJKJLKKLLLLLMMNONOPQQRSTUWWVVSNIEB@@CHOTVWWWUTQQQNMNNORSUVTTRPPNMKLMLLMKKKLLLKKLLKKKJKKKJJKKJKKJJJJJIKJKKJKJKJKKKKKJKLLKKLLKKMKLLJMLLLKKLKKKKKKJKLKJLKKKLMLMMLLLLKJJJIIHHGHGGGFFEFFFFGGHHHHJIJJKKKKLLLMMMMLMNNNNOONOOONNMNNLMMLLLMLKKMKKKKLLMLMLMMLLLLKJJHIIIIIIIIJJLKKLKKMLMLMNNOPQRRSSTUVVTQMIEBAADIOTWXVVUTRQPNNNNPQSTTTRQONMLLLKLLLKLLLKLKLLKKKLKJJKJKKJKKKKJJJJKKJJKJJJKJKJJKLKKKKKLLLLLLLLKLLMLKKLLKKLKKLKLKKLLLMMMMMMLLMLKKKJJKIHHGHGFGGGFFEFFGGHHHHIJJJLKKLLLLMMMMMMNNNNMOONNNNMMMLLLMLMLKKLKKKJKKKKLLLLMLLLMLKKJIIJIHIJJJJKKLKLLLMLMMMNOOQRRSTTTTTTSQMHECBAEKPUWXWVURQQONNMNNPRSSSQQONMMLLLLMLLLLMLLKKKKLKKLLJLKKKKJJKKKKJKKKJJKKKKKIJJKJKKKLLLLKLLKLLKKLLLLLKLLKKLKKKLLLLLLMNMMMMMNNLMMKMLKKKIJIHHHHGGFFFFFGGHHIIHIIJKKKLKLKLMMMMNNNNONNOMNMNMMLMLLKMLKKLKLKKKLLKKLMLMLMMMLLIKKIJJKHJIJJJJKKLLKLLLMMMNOPQTSTSTSTTTSQNIFDCDGKPTWWWUTRPNLLKKLMNQRRROQNMMLLMLKLLLLMMLLKKKLLKKJLLJKJJJJJJJJKIKJJJJKJKJJKJKJKJJLKLKKKKKMLKLLLKKLLMLKLKMLLLMKLLLMNOMONNNNMNMLMMLKKKJJIIHHHGGFFGGGGGGHHHIJJIJKKLKLLNLLMMMMNMNNMNNMNLMMLKLLLLLKMLLKLKKKKKKLLKMLMMLLLMKKJJJJIJJJJJKKLLKLLMMLLNNOQQSTUTTSSTTSPLJFEDDHLPTWWVURPMLJJIIJJMONPOPOONMMLLLKLLLLLMKKLKLLKLJKKKKKKJKKJJKJJJJKJKKKKJKKJLKJKKKKLKJKLKLKLLLLLMKKMLLKLKLMMLLMMNMNNNMONOOOMONMNMLLKKKLIIJHJIHGHGGGGGHHHIJJJJJKKLKLKMMKMNNONMMMNMNMMMNLLLMMLLLLLLLKJKJKLLKKLMLLLLMMLLKKKJKKJJKKJKLKKLLLKLMNNNOPRSUUVUSSTTTSPMJFEEFHMPUVUUSPNKJHFGGHIKNNONOOPMNMLLLLKLNLMLMLLKLLLKLLKJKKKLKLKKKJKKKJKKJJKKKJKLLJKKLKKKLKLKKKKKLKKMLLLLLLLMNMLMMMNNNOOPOOOOOOOOOONNMMLLLJIJIJIIHHHHHHHHHHHIIJIJJKLLLKMLLLLMMMNNMNMNLMLLMLMLLLLLLKLLMLKKLLKLMLKLLMLMLLMLLKJKKKKKKKKKKKLLKLLLLMMOPRSTVWWVTTUTUTQMKHFFGHLQTVWVUQOKIGFFGHIIKLMNONONMMMLLLLLLLLKLMLLKKLLKLKKKKLLKKKLKKKJJKJJKJKKKJKKKKKKKKLLKKKKKKKLLMMKLLLLMLMLLMMMNONOPPOPPPOQPPPOOPNONNNLLKKJJJJIJIIIIHIHHIJIIJJKJLKLKLLMMMMMLMMMLMLMMMMKLLMLLLLMLMLLMLKLLKMLLKLKKNLNLLMLLLLKKKKLLLKLKKKLKKMMNNPPQRSUWXWWUTTUUSROKHGGHIMQUWXWUROKGFEFGGHJJLMMNNMNMMMLLMLLLLLMKLLKLLLLLLKKKJKKJKKKKKJKKKKJKKKJKKKKJLJJKLKLKKKKLLLKKLMLMLMKLMLMMNNNONOOPPPPQQPQPPROPOOPNNMMLMLLJJKKIIIIIIJIJIJJJJJLLKLKKLLMLLMMMNMNLNMNMMLLLLLLKLKMLLLMLMKMMMLLLMLLLMMMMMMLMMLLMMMLKLLLLLKMLLLMMMORSTUVWXWVVUTVUUROMJJHIJNRUXXYWTQKHFEFGHIJKKKMNONNNLLLKLLLLLLLKLLKLLKLLKKKKKKLLKKKKJKKJKJKJKJKJKKLKJKKKKKLLLKKLKKKLMMLLKLLMMMMMONNOPPPPQPRQRQQQRQQQQOOONNOMMLLLKKKJIJIJIJIIIJIKKJKLKKLLMLKLLMMMLMMMLMLMLLKLLMLLKLLLMNLMLMMLLLMMLLMNMMNLMMMMNNMMLMMLLMLMLLLLLLLMOPRSTUWXXWWVTSUUTSPMLLJJLNQUWZYXVQMGEEGGIIJJJKNMMOMMMLLMLLLLKLLLLLLKKLKKKLKKKKKKKKKKJKKKJKKJKKKJKJMKKIKLLKKKKLKKLLLKLKMLLMLMLMNONNNOPPQQQRQRRRSRRQRQQPNPNNMNMMLKKKKKKJJJIIIKJJJKJKKLJKMLLMMLLMLLNMLMLMLLLLKLLLLLLLMMMMNONMNNMMMMLMNNMMMNNNMNMNNMMMMLMLNLLLKLLKMMOPRTUVVVXVTSRRSSSSPNNLLKMORVXZZZVRMIGEFGHHIIIIJLNNMLLLLKLLLMLKLLLKLLLKLKKKLLKLKLKKKKJKKKKJKKJJKKKKKJJKKLKLMKLJLLLKKKLKLLLMMMNMMOOOPOQPRSRSRSRSSSRRRRQPOPOOONMMLMLLKKLJJKJJJKJKKKKLLLMMLMKMMLMLMLLMLKMLLLKKJLJKKKLLMNMNMNNOONNNNNNNNNNOOONONOOONNONMMNMMMMLMLLLNMNPRRTUUUTSRPOPOQQPONMMLLNOSVXYZYVRMIFEFHHGFEFFHJJKLMLLLLLLLKLLLLLKKLLKLKLLKKKKJKKKJKJKKJKKJJKJJKKLJLKLKLLKKKKKKKKLKKKLLLMLMNLMNOOOOQQQRRRTSSSSSQRRRRQQPPPNNONNMLLLLKKKKKKLJKKKLLKLLLKLLKMMLLLMMLLMLLMLMKLLLKKLKLMMMNNNPNPNOOOOOOONNNOOOOOOOOOPOOONNNNMNMMLMMLMLMMPQSSTTSRQOMMLNONONMLMMLMPSVWXYYVSNIFGFFFEDCBDEGIIJKKLLMMKLLMKKLLLKJKLLKKLKKKKLKKLJKKKKJKKKKKKKKLKKLLJKKJLKLLKKKJLLLKLLLMMNMNNNNPQQQQRSSTTTSSSTRSSRQRQPPPOOOONLMLMLLKLKKKKKLLLKLLLKMMLLLLMMLLLMNLMMMLKLKKLJJJKKKMLMNNNNPPPPPQPPPOPPOOOOPPPPPPQPOPNOONNLMMMNMLMMMOOQRSSRQPOMLKKKJLLMLNNNLOPSUVWWWVROKHEFEDBA?A@ACEFHJJLLLKMLLLKLLKLKLLKKKKLKJLJLKKJKLKKJKJJKJJKKJKLKKKKKKKLKKLLKKKMLLKLLMLLMMNNNOPPQQRSSSTSTTTTTTSSSRRPQPPOONNNNMLLLLLKMLKLKKKLMLLKLLLLLLMLLLLLMMMLKKLLKKKJJKJKKLKLNNOOPQQQQQQPPPPPPPPPOPPQQPQPPQPOONNNMNMMLMLLLMOOQQTRQQPONLJJIJJKMMNMMNNPSUWVXVVROKHEDDCA?>=?@ABEGIKKLLKLLMKLLLKLLLLKLKKKKKKKKKKKJJJKKKKKKKJJKJKJKKJKKKKKKLKLKKLKKKKKLMMMMNNNOPPQQRRSSUTTTUUUTSRSRRQQQOPONONNMMMLMLLLLKKKLMKLKLMLLMMLLLLLLMLMMKLLMLLKLKJKKJJKKLLMNOOPQPQQRRQQQQRPPQPPQPQQRPPQQQQPOOONNNMNLLLLLMNPOQQQRQQONKKIIIKKNNOOONOPSUVVWXVRNJGEDDC@@?<>>?ACFIJKKKMKLLLLLLMKLKLLLLKJLLLKLKLKLJLKKKJLJJJKKJJKJLJJKLKLLKKKKLKLKLKLLLMMMMMPPQPQQRRTTTUVTUUVTTSSSRRQQPOOONOMNMMMMMMKKLLLMLLLLLMLMLLKLLLLLMLLMLLLKMLKKKKJKJJJKKKMNONPQQSSSRSRRQQQPQQQQRQQQRQQQQQPPOOONNMMMMLLLMMNOPPRQRQPNLJIIIJLOQPPOPPPSTVWWVURNIFCCCA@?>===>?CEHJKKLLKMLKLMLLLLLKKLLLLKJKKKLKKLKLJKJJKKJKIKKKKKKKJKKKLKJLLKKLJKKKLLLLLMLNNOOQPRRSSTTUUUUVUTSTRRRPQPPOOOMNNNMMLLLLLLLLLLLLLLLLLLMLLMLKLLMLLMLLMLLLKKJJKJLJKKLKMMNPPPQSRRSRSSRRQQQQQPQRRRRRRRRQQPOOOMNMMMLMLMLLMNOPPRRRONLIIHJKMPRRSQQORRUUVXVTRLHEDBB@??>==>?ABFIKKLLLLMLKLKLKLLLKKKLKKKKLKKKJKKKKKLJJKJJJKKKKJKKJKLKKLLKLLKKKLKKKLMMMMNNNOOOQQSSTTTUUUUTUUTTSSRQRQPPPONNNMMLMLKLLMLLMMLLLKMLLLLMMLLLLLLLMLMLLLLKKKJJKJIJJKKKLMNPOPQRRSTTSSTSRRSQQPRQQSQRSQQQQPPOONNMMMLMLLLMLMMNNPRSQPMLJIHIJNPQSSRRRSTUVVXXURMHDBAAA?@@@@AACEGIJLLMLLLLKKKLLKLLLKLKKLLLJKJKKKKKKJKJKKJKJJJJKKJKKJKKKKJKJKKKLKLLKLKMLLMNNOOPQQRSTSTTVUUUTTTTSRRQQQOOOOOOMMMMLMLLLLLMKLMLKLLLMMMLMMLLLMLMLLLLLLMLKKKKJJJJJLKKLMNOPPRRSSSSTTRRSRRRRQQQQRQRSRQQRQPPPONONMLMLMLMMMNOPSRRROOLJIIKLORSSTRTTTUVXXYXVQMIEBAB@ABBCDDDGGIJKKLLMM