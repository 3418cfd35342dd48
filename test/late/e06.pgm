P5
192 64
255
LLLLLMNKKLKMLKMJKHIJIJKJIIKKKMKNNNNNOONNQQQQSPPNMKJHIHHIIKKKKLLMKKNNNPTSUXYXY[YZYYYYWWWUTRNPONMKKMLLLLKKKKNNLMKLKKJJIKHKKLMMLMMMLMKMLLJMNMLJJKKHKHKJKKNMNPPRSRUUSVUSSSURSQQPPOPRRSSSRSOQPNPNPLOLLKKLMLLLKJJJKLJLKJKKKKLLLNNNMONPPNQNNKMNPPQPSSPNMLJIIHHIJJLLKLLLNMKNNMSUVXYYYYYZYYZZYZWURQPNLMLMMMJNKKKIJLKLMKLJKJIHIHJKJJKLMKMLLMKLMNLMNKKMLKKJKJIKKKKNNPORSSTWUUTWUSSTRQPQQQPQQRSRRQPQPNMNOMLNMKMMJIJHJJHHIGIIHLLMLKLLNOONPOQPPNNNMKMNMPPQQOOMLJHHIHHJJIJJLMKKLLNMNPSSWWYZYYY[ZZ[ZYYVTRPPMJKKJLLJJKJJJJMLKMKMKIIHGHGIGIJLLKKLNMJMMKKKJNLLJLIIJJHIIKKKMOOQQSTSVWSTTTSTQQQRNPRQQQQQSRPPQPPNMMLKNLJLLIIIGHFEFHHIIKILMLNNMNOPPQRSPPOLLLLJLNNPQNNOLKIJFGGIGHJIKKKLLLLKNPRQVUXYXWYYXZXYZWXUTPPMLJKJKKIJKILKKJJKLNLLLIIGIDFGGHJKJMLLKLMKLJMKPKJMLLJIIIIJIKKKMMPNPQTRSUVTUSSRPRPPOPOOQPQOQPQRRNPOOMKLMMLKLJJJGHEDEDGFIJIKLLLMMNORSTSSQOPLJJIIKMMNMNONLIHEFFFGHIKKJKMLLMLMMNOPRUWXYVVWXXWXWWWSRQOLJIIIGHIJHJJKJKKLNLLKNKJIHFFHHJJLJKKLKMKMKMLLLKKKLIIIIGKGJJJJNOONPRSSRUVSTRTRQQPQQQNPQOPRPOPQOONNMMLLLKMJLKJHHDDCDEDFHIJLLLMMNPQQQRQRONMKHIHGHLLNOMLKIHFFFFFGHJKLKJKLLMMNLMORQUVXUWUWVVVVUVSRRPMLJHFGGHKJKLJKJJKJMMNMLKIJHFGHILJKKKKKNKKLLKMLMLKJKLJJHJJHJJKKKJORPQPRQUSSUSRSRQQRPPPPRPQOQQQPNOPNMMMMKKLLKKJIHFDCDCEGGHKKIKNMLPPQPRRQPNKJIHGGIJLJKLLHIHFFEDDIFHIKLLNLJLLLMMPRSRUUUTTSTRSTRSSQNMJGHGFHHJJMKKLMLJLMMLMMKKIKJIJJJKJLLLNMKLKMNKKLKKNLJKJHHIJJIIGLKLLNOOQPRQSSRRRRQSPQRQOQQQRPOOOPNPLLMLLLLLKMLJKHFEDCCFDFFIIJKLLMLNNRQQOPLLJJFGDGGHIMNJKJJFECEEFFFIJJLKMKMLKMKLOOQQQSSURPRPRQQPNMKLIGGFEEEIIKMMNMMLJKJMKNNMNMLJKLKKLKKMLKMMKLLLLKLJKKLJKJJJHIHHIJKJMJMOPPPRSRSSTORRPQQPPPOPOPNOONPLMMLONLLKKLMKJIGHFECEGFGIHKJILJKKOOORMLKJHFECDEGEIKNKIHGFFCECDFFFIIJMKKKLLKLMMNPOQQQOOPOPOLMNKKHGEFEDDEEGJKMOONMLKKJNLNLONNNOOMOMMLMLMMKMLLKLMKLLKLKKIJIIHIIIJKKKMMMNNPPQRQRRRSRSPTPPONQPMMOOQNOMLLMKLMLKLKLKIIJFGEFEGHIHHHJHKIKLJMMNMKJIGFCCCFEFIKJJHJGFDECDCFFFIIJKMKLKKLLLKMNPOOMONMMLKKJIHHFEEDCBCBFHIKMNOOLLLLKMMMPPPOQQQOMQNNLLLMLMLJMMMKJKIKKKJJIJIHKHJJIJKJKLOPNOPQQQSRRSSQQRROOONNPMLLMMNLMMKLLLMKLLKIJGIGHFIGGGIIGIIJJJKLKKJKHFGCDCCDEFHHIJJGHEFCEA@EDFGHLMKLJKKKLNMKNMNMLMKIKJHHGHFEDCDABCDDFHJKPPPLMNMLMKNNPQPQSSRQQPMNNNKKNKLKLKLLKKLLJIIKIIKJLIKHILKKMLMONMQORRPPQQSQPPRPPOOPOOONMMLLIOLKKKIMKOLKJIIHFHGIHIHHKGHHGHJIIJHHEEEDDDCHFGHJLJJHFEEEDBBCFGIJLMLLLLLKMLMKLMLLMLJIIFGFFEDBDDBCDCEEGKKMMONPOOMKLNNOQSTUUUUSTRPPMMLLNMKKLKKKJKLIJLJLHKKJJKJJKKMILKLLNPOOOPQSRRRQRPOOONOOOLOMLMNLNLJLMMKNLKMLJJJKHKGIIIIJIGJHHJHGHGGFDDDDBCDFGGHJIIIHFFEDDACADFGHILKLKLMLMNKMLMKJJKJHFFEDDCDCCCCCEDDEFJNNQOQOOMLLLMOPQSRVUWTSTOONMNKKKLMLLKKKKKKJMMKLKKKLKMJLLKMKNLLNLOPPPPPQPPQSRQQSPNQNMLLNNMLKLNLKLKLKLLLKLKJKJJKIKJGIHIJFEGGEDEDFDDDFDEDEEGHHJJHGHEDDEBDCFFGIJKJLMJLHKKLIJLLJIIHHHEDBCCDCDCCCDDHGJJLNONOMMJMJMNNPQTUUWVUSPRPNLMMMOLNLLLKLKLKLKKLLLJKLLLLMLMLKMKNMMMNNOPPPOPQPPQPOPNONPPONLMLLLKKKNLMKMMLNMMLLKKJJKLIJJIJGGEECEDBCDEFDFFEFGHIHIIIIHGFEBCBEFGGHJJPLLMMLMLLJMLLHKIJHGGCCCDBCEDCFEFFGIHJMMNNKLJJLKMLOPUUWVVUTQQPNNNKLLOLIJKLMKLLLKJKMMKLLLLNLLKLKMLLLLLOLPONPRQQPRQPPPRPPNONNNOMLNLKKMKLLLLLLMLOOMLMLKLLMKJKHFEDB@DAACDFEEEHFFHJILHIHFFGDGDDDEEHHKKMLJMMMLMLMKLMKMKJHIECCCDDCEDFDGFHGHIJKKKKKKLKJJLONSTVUVVTUSQPONMMMKLLMKKKLKMKJJLLLLMOMMOMLQLMMLKKNNLMLNNOOQPQPRQPPNQNNOMLNONLMLMKLKLLKLMKNNMOONNLOLNMJLKJJEDEBBBACACFHDHHHHIHJIGHGFEGDFEEEGGIKLJJLMLJJLLMLLOMMMNKJHGEFDEDEFFFGHGFGHGHIIGJJJGKKJMMONSUTUUTRROONMMMLLLLLLLLMKMLKLLKMMNLNQLONMNMNLLMNLLNLNMNOQPOMQPNOOOOQOOONPNLNKNMKLNMMOLMNMOMOPMOOLLMNMLKKGDA@@@@ADEEGFJILIJIHIIHFGHGGGFFFFIGIIKILNLKLLKNLLONOMNMLKGEEEEEFGGFGHGHHGHEFFGHGJFHILLNNQRSTUTTTQPONOMLNKLKLLLLLLKLKLKNMMNNNOOMQNONNOMMNLLOMONQMLOPONONNOONNNNONMNMMMLLKKOMMNMMNNRQOQPOONNOOMOJIFEC@@A?@BFFIGIILIIKHHHHHFGGHGFFFIIJKKJMMLILLLMNOQONPRPNMJIIGHGGHFEGGGHGGHEBDFFBFFHHIJLLORQSTSUUSROPNMLLLKLLJLLNLKJKKLLMNLNPQOOPPOPNOLNNNNKLLJLLMNMMNOOMONMONNPOPOLMNMLMMNLKMLNOPOPPQQPPONPNPMNLHGFBC?@@CEEFIILKKJKKJGIGHFHGGFGEGGGJLJJMLJKNLMLONQOOPPQOMNKJHIIHGGHIHIGHFFEBCCBCFEGHKJMLMPPTUSRRRQOMNLMJLKLLKLKJJKJJJLMLMMNOPOOOQPQNMNNNNLLMKLJNKMMMNLLNOOMMNOOOMONLMMMNKMLLMJMMNPQPRQQNPOMNNNNLJHGDAA@ABDFJJKKLKLKIJIHHHFIHIFFFFHGILKJLMKKMMLMMMOPOPQNNMJLKIJIIIEIHFIHFFEFCDCBCEGGGJKKKMORQSRRSRPPMNMMLLKHMLMJKIIIMJJKMMLLNQPNOPQOMPNMNMLLMLKMLKLLMLMMNNONPOOONPOOMMNKMMKLLMLMNPQPQQOPNPMMMLLLKJHGFDABCFGHJJMNMLLLKIIJGHGGGEGGGGGIIJKKLKMMMLNNLMONNPPOOMLLLJHIHHHHGIGFGGDCCACBAFGJJLKJLLNPPQTRRSQQOMMJNLLLKMKJKIKMKLLLKPNMMMNPPPPPOPNMMKLLKKKLKLJIKKKKLMKNMOMONOPNNLNMMMOMMKLNNOQRRPROONLKKLJLHMHHEDDEDGHKLLMMOPNNMJGHIGGGHGFFFDGGKIKKLKMLNKLKLNKOMMNLMMKLLJLIIJHEFIHIGDDBBBCDEGIIJJKKMPPQSTSURSRNOLMMLLLLLNKKKJJJKJKKLLNNOOOOQOQPPNPNNMMLLJJJLJKLHJIJKMMKNNOMPONOMMLNMNMLKNLNMOPQPOQMMKJJJIJKJJIGFHGHIIJNNPQPOPNNLJJJIHGEFFDEGFGGIKJKJMKNLLLMMLNKNNMMKJLJILKHGHIHGGGGEFFDDDCEEGIIMKLLMNPSSUUTTRRQOKOKLLLKJKKKKKJKKJIKLLKNLNOOOOPSQOOQNMNKLMJKILJKKKJIKIKKMMNNNMOKPMMMMLKKMLLKOMOOOONNLKJIHGHIJJIHIIFJHKKNPQOPRPOOLJKIIHGHGFDDEFGGIKJJKKLMKLLKKKKIJIJMILLKKLILIIHHFGFFFHEFBCDEEHIJKLMMONQPUUSTTRRQPMMLLJMLMKKLJKKKLIKJJMKLMONNOOQPOPQNNMNMKKKIIIIIJJIIIJLNLMMLLOMNKNMMMNMMNMLKOMMMKMLKMJHGHFFHHHIFIIJJKMNNQUSUQRQQLKJIHHGGFFGFFEFIGILJKKKLLMKKKLJJJIIJJJILMJKLJHHGFEFDDFFGEDFFIIKLLMNPPPQSVUWTVSQROOLMLMLLKKMJIKIIJHIIKJKKKLMNPNRPPONOONMNMKHHHKHHJIJHIHLKKMKNKMLLMNMLNLLLLLMMLKLKMILLJHGGGFEEFFHIHJHMIKMSPSSUTTPPMJLKHFFGFFDCDEFHIJKILLLLKLLJIKKHGGIIIJJKMMKKIJIHIGHFFFFEEGFEGGLLMPNNQRQSVUXWWWSSOPMMLJLKKJJJJJKIJJJJHJJKJMNOONPOQOOPNOMMKKIKJHGGGIGGGHIKHLLNKMMLKNNMNLNLKKMLLMKKKJKKIHGECDEDEGGHIIJKKLOPRUTVTSRONMIFHFGFFFGFEEHHIIKMLJILLNJJLKHGHHGGJJJMNMLLMJJIIHGEHGFGGEEGGHIJLOPOOPSUWUWVWTTROONMKKKILJKJJIIIHIHJKJKJLJLMNOOPQQNOOOLNLJHJIIHHFFHGIHHIJJLMLKKKLLNMKKLMIMKLKLLKLJJHIIGFDCDBCDCHGFIIKLOPQTUTVTRPLLIHEFGEGGHFGEHHIKJIKIKMLMKNKIJFHFFGGILLNMNNNKKJJIFHGHHGGEGFIGHKLNMPPQRUWXX[XWURPNNLMLMLKMMKKKJJKIHJIIJLIKLMNOPPPQPOPLMMKKJJJJHGHFEGHGGILIKJKJKLKLKNLJMLLMJKKKLLJJJIHGFDDBE@BDDDDFHGJIKNQSUVTRPONMIGHFEDIIGFIGHJHILKKLNMLLMJJIIIFIGHHIKKOOPMMLLLJJIGGGFGGFEHFGJIJLLONPTTTYXYVUTSQPMLLJLLKKJKKIIJKIIKIKGKKKNNPPNQQNPOPPMLLLKJIHHGIFGHFFGJIIIIJKLKLMKLLLKNLMJLLKKKLIKIGGFEDCAACBBDEDEEHJKMPSSTSSQPKJHGIGHGHIHGHIJKJIKLMLKLKKLINHIIFEGGGILOOQSSQPOMKKHIHGHFGFGEGGGIJMOMNQRUUTVXVVTTROLLLMMKLMLLKKKKKIKHIJKJNNLMPNPOPPSPOONMKKMGIGGFEGGFEGEFFEHIGGHJKKKKKKKKLKLNKLKKKJKIHIGCDCBB@BBBCDDDFHLNOQQQRQQNLKHHGHHFHHHIHHKJJLKJLLKLMKLJJHHHFFFFGIJMOQQPOQNLMKKIHHFGHGHIEFEJIIKKOPQSUVWUVVRSPNMONLLKLLKLJJKKJIIIJKLIMNNNPPNRPQNPPPMMKJLIHGGFEFCFCCGFHEGHIGIJIKLILKMLKLJMLLMKJKKIJGGGCABAAABBCBBCFFJIMOOPPOMMMIGHFHGGGHFJGLJJKKLMMMNJKMLLJIGHFFEIHIKOPPRQPNPMMIHJGFGFGEEFGGHGIIJLLNPSTTUVUTQPRMMLMKJLLLMKKJJHIILJJJJKKMOPOPQPQRQOPQNMMNMLJGGFFFDEFEEFGGGGFIIIHIKJKLKKLKLLKKMJMLJLIIIEEC@@C@@CA@DBEFHKLLPPPNLNJKGHDFFIFHHJHJJLLKNJKMLKJJLKKIHHEGEGHHKLNQSRQPOMNKIFHIGFHHIHIFHGGGJKMMNQPUVTSSQOONKMLMKMLLLLKLKKKLKKLLNNMNNQQQPQRSQOONMOLJJJHIGFGFEEEFEFEEGDGIHIJHKKJKLKMNKKKJKLKKLKLLJGFEBCBAAD@ACADFGJKLLMNMKKIIHHGGFGIIJIIJJKJMMLLLNLMNLJJIIFEEDEEHILQPQRTROLLKIHIHHIHIGFFHHFHFHHHJLPQRQRRQNONOLLMKMLLLLMNKKMNMLLNMOOPQQQQSQRPPRPOOPMNLKKIGIHFFEDEDEEDFEDFFIHHIJJLKNLMLMLJMLIMJMKJIHFGEDDBBBAAABDCEIJIKKLLJLIJHFFEFGGHHKIJJJKLKMIMKKLMLMKIIHEDECDEGHMNPPRPOPOLIIGIHIHIIIHIHGGHFGFHKMNMRQQQONNNMLLMMMJNLKMNLMLMNNMMMNNORPQQQTQQQSPPOQNNMJJLIJHGFFEEDFDECFEEGFHIKIIKIKLLMMNLKLKMKILLKHGGCFDCBCACCBABCEHJKKLLJLKHGEGEFHGFIKJILLKKKLMMLLKMLLKLIHFEDECCDHKLOQRQOOOJLIJHHHHIIJKIHGEGFDGFFJJNNONNPOMMLMLLLLMLLLMNMMLNMMNNOOOQPPPRSQPSQRQPNOPNLLKIIHIHGFFEFFCEFEDGFGEIHHIHKKLNKKLLLKKKIKLKKJHIEGFECCAABABCBEHIJJLLIJHGEFDEEFGIJKKJLKLJMNLJLLNKKKKKJGGEDCCEEGLMMOPPONLJJJJGHHJIHJJGGEFFCDEFFHKKMONNONMLLMMLLNMMKNKNONONMONOOQOOPRQQSRPQPPPNNOLNLMKJJIHKHHFHEDEFFEGEGEFIIHHKMLMMMJLMKKKJIIIJKJKHHHFEEBBCB@BBCEGHJKKLIIGGEFDDEHHIJLLMNMOMLLLLKJKLLJLKJJFCDCDEFFILMONMLLKKJHIIHGHIHGHGHFDCCDCCFFKIJKNMMLKNKLLKMMMLMMNKMNOMOPNQQQPQQQQQPPPQPQONNNNNMLKJKLJJHJHGGHGGECEEFEGFIHMKLKJLKJMKKKJIIHIJJJIIIGGHFEDB@CBBBFEHJJJIIHGFEBEDFGHILNKPPNMMMMMMLLLKMMJJIIFEFDCDDFHKMMLKMJJJIIHHHGJHHHHGEGDCCBBAEDGFJLJLLKLMKLLMMLNMLMMMMMPMONONRPPQMRPQPPQPPNNPPNOMLKKKMKIJKHJIJHGGHEEDHGHHGIKJKLLLMKJJKJIJIILKJJJLIHJHFFCCBCBBDGGIHHKKHHEDCBDDGIKINNNPQPONOMMLLKJMKMKLIIGEFDCEFFHIKLMKJKHJJFIGGFGIGFFEDC@B@CCBBCEGJILLLLJLMMKMJLLNMONNONNPOPOQOPPPOPNOONOQOPOOOMNMJJLJKMKMKJJJHGGFHEEFFGHHHIJKKLKKLMLJJJJIKJHIJJKLJKJKFGDEDDCCBEFGHIJKGHGDDDACFGHLNNPRSQPOMNNJNMJMKKKKKIIGGFFGFHEIIJIJJKHHIIGGFFIHEFGDCCBAB?A?ACDHGIIHJIJMKKLLLKLLKMLOOPPPNONQOPPQOOOOOONNOOLOMKKJKLKMKJLJKKLJLIHHFGGGGFFFHJIKKLNLKJMKIJLHIIIKLKKKJILIGHEGEDDCDEGGIIJIHGECFCDDGIKNPQQPQRPONMLKLMMLNLLMJIIGFIGGGHHHIIIIIJHHHIEFEGEFEGDDBBBB>AAABDDFFGIJKKLKJNMLKMMMMNMMMMONNNOPOQPNMOOOONOOLMLMMLMNJKKMNKOKLLKMKJIHHHGGHGGIJJKKILLJMLJKJKIJIKKIKKMLMMLKIHGFCCBBCEFGKJIJFFDEDDCEHIMLPPSSRRPNONMLMLLKMLMLKLJIGHHIHHHLJIHJIJIHIGFFEFFDFEDBCB@A@@?A@CEEEGGKJLKIKMLKLLLNKNLMNNNOMNPPOOONNNNNMNMMMNLMLNLJKKLLNLMMNNMLMJHHGGHFJGGHHKKKKLLLMJLKLJLKKKJLIKMLMNLKLKIFGEFFDFIHJGJIHHEECCEFHJJOQPQRQSOOPMOMMLLKLLKLLKIJKHHHIJKJJHJIHGJIIHGHGHIFFBDEBCA@AAA@BABCFFHHJJKJKKKOLMMMNMNPMNMMPNOONOONNNMMNLMMNLKLLLLKMLKJMOMMNNLLJMJJIJIGIGHHHJJIJLKLLLMKLLNLLMLNLMNONNMLLJJGFFGGFHHJJIIHHFFEEFEEIJLOQRSSSQPOMNLMLMKKNLKLLKHKJIGHIIJJHKIJKKJIIIJIIFEFGDFEBEA@@B?@CDBCDEIGGJGKKKMLMKLLMNMNOOPOPPOQOMNOMNMMMLMKLLMJLJLJKJJIMNMMNMNNOLIJJIJHHHIKHKKKMLLMMLMMMMMMNNNNNOMPONNNOLJIFGFFHJJIJKHIFGFFGFFIJJMNNRSRSSPMNMNNKLMLIMLJKKMIKJILLLKLLKLKJJIJLJLHJHJGGECEEDCDCB@BBC@EFDGJJHMKJMLKMMMNLLLLLPMNPONNNNMNMMNJLLMMLKKKLKKKIJKLMKMNNMMMMMKLHKIIFIJIIHHKKMLLKMLLMNMOOQPQPTQPRQONONKIIGHGIILIGHIIIHFGGGHIIMMMRPSQRQSONKOLMLKKLMKLKJJJJJILKMLLOLMMLNKKLLLKJJHHIFFFDFEDDCCCCACCDFGGHHLILLLJLLNLMLNLNOOONOOMMNNMMLMLLMMKMLMJLKJJKIJIMLMLMNNMMKMKLHJIJIIIKKJJKKLMKLKMMNNPQQQRQSTRTRRPPOLLKIJIGHJJIIHIGJHJIGJHKMNNPPRTRROOMKLIKMMJLLLLLKJJIKNKNMPOOOOMMOONPOQMJLJIGGFGHHGEHFECBBDDFEFGGGKJKLLLMKLLLMMNONMOOOOMNLMMLMLMLJLKLMKJLKJKLJJJKLKMNMMNMMLLIIKJIIIJKKKMKLKMMKMMNNOQRRSRTTSUTTSSQONMJIJKJKJJLKJIIKLJLIJJLMQPQRQQRROMOMNMMLNLMMLLLLKHJILMOPQPRQOPPOPPNRMQONKJIGIJIIJIHGGDEEDEDHEGIHIIKMLJMKMMMOLMMMMNOOQLMLMMKMLLLLKLJKKKKLIJLHKLJLKMLMMLLKJKJJJLJJJILKKKMJMMMMMNOORPRRUUVSTVSTTRQPOPMLMKKIJIJIKKKKLMLMNMLONNPRQRSROPMNMMMMKLLMLKJJKMIKMMPQQQUQQQQRPRRSRPPMMIJHIHKIMHJIHGFDEFFFFIHHIKKLKNLMLKLLMMLNMONNNLNMMKJLKKKLMMNKJLJKLJKLLJJKILNKKMLLMMJIIJKKJJJLNJLNLMKLLNLNQRRSTUTTTWUSTSROMOMLKMMKJHIKIKLMKMNMLMNMOQPSQRRRNNPMMLLMKJKLKNJLMJMMLOPQSRSSRRSUSRSSTOONLJIIJIIIMIJHJFEFGFEFHHHIJKJJKKKLOMNNOMLNNMNNNLMLLLMLMLMKKKLNMLLLLKJKKLKMLKMMKNKKLMLLLJJJILMKKLKJLKKLMMNOQQSTRSTRUSRRTRROLMNJLLIKJHHLKJLMNOONOOMNOORRRQQQPNLNLKKMKMKKMKKKNOMMMNPRSSTUTRUVSSSQSNQOKLIKIJLKKKKJHJGEGEEIHJIKKKLKKMKKKLMLMNMNMMMNLNLMLLLLLKLKMKMKMMKNMMMLMMKKJMMMOKLNLNMMJMLJMJLJMJKLLMLKMMNNPPQQRSTSSRRPPOOMKKIJKHKJIJJIJLKNNPPONPQQPQQQPRPOONLMKMJMLMMKMILNMMNMNQQTRTSTSSUSTRRRSQRNLLMJMMMMLMIJJJGHGHIHIILKKKLMLKMMLLMLMMOMKKKNKKLLKKMKKJKLKLMOLLNMKMLLMLNMKLLOMKOMOLMMKNNKJLNLLKMLLNNLMNNOQRQSSRSQOPPNPKKLJHHHIJKKJIIKKMNPQOPQOPRPOOOPPPMNNNMLMNLMMLMLMMLLOMNPPPRTVUTSTUUSSTTTTRPPOMMNLMLNNKJLKHIIGJLJJLMJKKLKLMKLMMNLMMLMMNMLMLLJLKKKJKLKLNNLNOOMLMLNOKLMKMKMOLNMMNLMLONNMKMMLLNKLKMMNMMNRQQRTRQOONMLLJIIHHGGHILIJIJJLNPQQPQQPOPMPOOOLONKLNMLLKKLJKKMMNOMNQPOSRTUTTWSUTSRSSTRSSRPPOMONNMMNLMKKHJJIKMJMMLNMKMMKLKLNLLMMMLMLLNMLJKLKKLLKJLMLKMNOONONNONNNNLLNNMKNNNPPNNPNMMOLLMNMMLLLNLMMPNQQSQRSQOMNLKGIFFDDDEHHHJKKLNNNQQRRSORQONNPMLLLLLKMLKLLJNLMNMLNPRQOQRUUUUSVVUSTTTSRQUSRQORORNOPQNLMLKILJJLLMNLNPOPMOMNKMMMLMLNNOMLLLJMMLLJKJJIKMNMLMNONPOQPONONOMNNONNMNOPOONNOPNOMLMPLLLLLNNMMOPQSSRSRSMMKJIGFBDABBEDGGHJMLNPPQQSRRTROPNMLKLLKKKKKMKMLOKNJOLNOORRTVSVTUWVVVTTTSRSQTRSTTRQPPRQPPMONLLKLMOMNNNONOPNNOMMMMMKLLLMMMLMJMNKKKLLJKJJJKLNMNMROPPQRPQRPOOPONPNPQQPORQQOQOPNNMMLKOMMLLMOPQSTSTSRPPKHGGECDBAABBCGHHIKMOPOSQSSPRPONMJLKIIHIIKKKLMKLNLLMMMMPQSVUVVXWWUVVUUTTQTTRVSSTTQOPQPQNMNNMJJKLMLNOOQPQPOOLNNMKKMMMLKMMLLLKLKLJJJJIKJIJLMOMQQROPPQRSRNPPQQOQQQPQSRPQQQQPPONMNMKMLKMMOMNQQRTSTRQMKJGCCCCBCCBABEFHILNOPQSRQSQRPNNMLKKJIGKHKJMKLLMLLKLMNPQPTUWVYVXYVWWVVTRSRSSRTTSRSRRPROPONNNLMLNMPMOPPPRQPMOMLMKILMLKMNPKKLKLKNKHJJGKIJKKLOPPQQSRSQSQRRSRQPQRSPQQRSRSQRQQQONONMNLKJLKMOPRQTTTTTOLJHDCCCBCACC?ECEHKNMQPQRSRSQPPPMMMKKIJIHHJIKLKKLMMKKNLQRSVTWYYZZYXVXWUTTRSRUSPQSRQOQRPNNPMMLLMLMMOOOPQSPQQONNLMLKLLKLLKLLMKLKLJJLIJIJJIKKMOQPQRRSSSTSSQSPQSSPOPRRSRSSSRSQORMOOMNLLLMLMOOPQRRQSRPMLJFEECDDBCBCCFGGKMNPORSRRSRQQONMLLJJGGHIJKKKKLKJJKKLOOQQVWXYYXXWXWZXWWTTRSSRRRRQPPONNNMNNMLMKLMMLNNNNPQONMOLMLLLLKMMLMLMJLMJKKJJIIIJJILLNOOPRSQTTTSTTSSSSSQPRRRRRRSPTTRRQQOOPNNMLKKLKNPMOPSSQONLLHFGGDDGDEEFEEIIINNQPPRRQQTQPOOMKKIJHGGHKLJMNLKKMLLMMPQUUVYYYYZZZZWXVTTSUQPQQONOPMONLNMLLMLMMLOLMMLPPMONNRNMMMKLMMKLNLMLLMMKILJHKGJJIJLNOOPQSRTSVUTTUWSQQQQOPQRTSTRTQSRQQROONNNMMKMMMLLNMNQPNONLJKHHGGHGIGFFHIJKMNONMOQNOQRONPOMMMIIIHHHIJKKLMLKKKNMMPSRTXXYZZY[ZYYYXVXRRSPPONONNONLMLKLLKLLMLKLLLLNNNMMOMLMKLKMLLLKMMMMMJJNLKJJIIHIJLKNOPORRSTUWVSVTTRRSQQPPRRPRRQRSQQSQOPNOLOM