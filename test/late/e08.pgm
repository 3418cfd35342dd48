P5
192 64
255
MLLMKMKMLLLKLLMJLJIJJIHHJKJKLJKMLONMONOPNPOPQNOMLIJHHIKIIKJMJKNLMLLLLNQTXZZ[ZYZ[Y\\\\[XTTPNNNLMMKKLLJIKKKKKKLLMLKIHHIHILLNLMLLMKMKLNKLLMLMLKKKJJJHIGFLKLNOQTTTXVVXWXWTRSQPPPQPORSSTTVVTSSOONOLLLJLKJKKLJKJJJLLJKLIIKJIJLIJLMLLNMNNMMNOMNNMONMONMLKJGIIHIIJHLJJLLMLMKMMOSXZ[[ZXYZZZ]]]\[XSOMJJJIJIKJIJKLJIKJNMQOKJHEEFDFGJIJLMLMKLMMKMOKKKLKKIKJFHGIJIJKLNPSTTWUWXYWVVVRSPQQONPPPRSSURSSRQOOMOLMMLKLJJIIIIIIJIJIKIIKIKJJKLMOMLNNONMMNMMLLNOOONNNJKJJJHEGIJKIJKLLLHKKMLOQUYZZ\XYWYY\]^_[\VTQLLJJIHJJKKJJHFJJLNNOQLJHCCCDCFHHLKLKMLLLLMLQMKLLLKIKJIHGJHHJLOOPQUTTVVWWVWVTSSPONONOPRQQSSSTRRQRQONLLKJKLIJKKIIJHHIIIIJJIKLLNNONOPOONMPMMLKLLLMOMNNLLMKKJHJHGIJIJJMKMMLLLLNOQTW[\Z\WWXXY[\^[ZWSPLLJHHIKJKGKHIGFHJONNPMLHDCCBCCGIKLLMMLMLLLLMLLLMKJKKJJIGIIHJLKNQQRVTUUVXVVTRRPOOONNNNPQRRSSRQQOPONMLMMJLNKKIIJGHGHHHIIHJHJKLLMOQNPPMOKMNLJLLKMKJMMLLNJJHIHHHHHILJIIJMLKKJMLNPSWXYZ[XXYXXX[[[XURQMJHHFGIKKJKLHGHIJMPPPMKJHCBAADEILLLLMLLKMKLLMNLLMLLKIIIHHGFIKMPNQRRTUVUVVWUTSPQPOMNOOOPPOQRPQRNNNMNMNNLKLKJIGIGIFFFFHGHIJJKKLMNOONQMOMOLLJKJKKKLMMKKKJGHHHGFHHHHJJKJKKKMLLMNPTWZY[WXYXXWYXZXVUQMNJGDFEIKKKMLKJJIINMOONJJGDEBCEGJJKKLLNLNKMMKMMMNLKJLIIGGHHIKJKMNPPPRSSUVSTVSRSQQNOOOPOQQPRQRPNNNLNNLNKLMLKJKHHGJHEFFHGIJJJJKLMNMOQOPMNLLJHIIHIIKKLJJKJKFGGGGFIILJKKNJLLJMLNLOTSWVWWVWTSVVWUUTOOKJGGEFGIKKPOLNIIHILLNLNJJHHFFHIJJKNLKKLKMMLMMMNMMMKMIHJHFGGIGIKNLOOPSSSRTUUUSSRPPPPQOPPRPPQPOPONLLLNLLKMMJKJIJHGGDGFGGHFJJJJLJKNLNMLLNKKJGIFHGHIKHJKKKHHGFGFFGGJJJJLLLJLLLLLMMQSSTTVSSTRQQRSOONJHFECDCDGIMNONOKKKJKNNOMKKJHKKKLKLLKMOLMNMLLNLKLOKKLLKJHHFFFHJJKLLNKMORQRRSUTRSQRQQPPNOPPQNQNMNMNMLLMLLLKJJJJJKHHIFDGGGFHIHKKJJMMMNMMNLKKHHEGGFGIJLLIHKIGEGECGGIGIIKKLKLLLLLMLNOPQPRQQOOONMLMLJHHFDCA@BCFHLPRQPOJKIMLNOONOPQPMQPMOLLKMMLMMNKLLMLKMJJKIGIGHGHGGJIJKKMNMMPSRRQSSSSQROQQQPPPOONNPNMLKLMKKMIKKJKJJJJGGGGGGHHIIGJJKKLIKLKLKKIIIFGFGEFJIHJIHIGGFFCEEEFHIKIMLJNLLKKMLNNOOONKMLLJJJIGGFEBABAA=?AEJKPRQQMJJIILMMPPQSPSSRRQNNKKNKKKNKLLKLLLLKLKJIIHHHHIHJKKKJLLKNOOPQRRSTTTRRRROQPNQNOMKMKNMMKJMLLKLKKKJKJHIIHGIHIHJIIJHHJJKKJKIHHHGGFEEEGHHGIIGHFFFFDFEDFGHIIJMMMLKKLMLLLKMMMIIJEHFHEECB@AA@B@@ABFJLQSQQQOKHIKLMOQSSUYUVTSOMKKKLLLKMLLLMLKIIKJIIIIIIIIHIIJJHKKMKNOPPQPQRRQTRQSQQNNONNONLKLMLMMLLKLMKMKKKJIJHHIGHHHHHJIHIGIJLIIHGGGGEFEDFGFGGJIHGHHDFEDFEGGGIKKKLKJLLLLMKLIKJHKFFDEDDBC@AA@@@@@@BDGLOQUTRPNJILKNQQSUVWWXVTQPLMNMKLKKLLKKLJKJJJJJJJIHIJIJJIIIIKJKLMMNOQQQRVSTSRSQQRPOPMNNLLMLMLKJKMLMKJJLLIKIKKJHIJJHKJIIKIIGFFHHFFFFEFEGHGGHHJIIGGHFCFBEEFFFIKJKKLKJLKNMIJJIIJHFFBDCAB@?A@BCBBBBEFJOPTSTSOLJIJKONRTYYZXXXUSNNONMOOKMKLLMJLLLILLLKIIIKIKKKIIKILJKJLMONPPRPTQTSSQSRNOQMOKLLMLLMLKLKLLLLMKKLKLKLILIJJKIIJIIGIHGEEEHFFDFEEFEFFGGGHHHIHFFDEEEDFIHKKKLLKMMMMLKKMIIGIGFEEBB@@BBABCBDFDEGJMPRSTUSOLIKIMNPRVYXXYXURPONLKMMMKKMJLMKJMLIKJKKLKLLKKLKKJJJJLKLMMLMOPQQSRQRSSQQNQOPOLNLMLKLMKMLKKMLJLLNKMLKKKJLMJIKIKGIIFCFEDEDFDEDFFEHHGIIIGFHHFFFDEFEEFHIJLLKLKLLMMJKJHHJIHGEABB@ABDCDEDFFHGJJJMPRRSRNKHIIKMOQWYZZWVVSQNMLMLLNMLLMLLJLMLIJMKJKLKMMLNMKMLJJLMKKLLNOOOORQRRQSPPQPOOQPNMLLKMJMNJLKKLNLLMNLLMLNNLLKLLJKIJHFGEDBDCDCFFGGGGHHGHGIHFGEEEEFGFFGHIJJIMLMJKKLMLLLKKKKKFFCBABDDDFEGEGIGIIIKKPMNNLJHHKMMOSUZYYXVURPNNLMLLLKMLLKMLKMJKLKJKONMMNONOLMMMKJKKNLKMOMQNRPPRPQQQOONPOLNMLNOMNLMLMLLMLNNLOMNMNKNLLLLHJIHIGFDECCECDEFFGFJHIHHHHHIHHGEEGFDFEHIGJJLLLJJLMKNKMNONNONKJFDBCDDCHGIFHIIIIHFHHIJIIEGIJKMOQVXYXXURROPMMMLMMMLMMKKKLLIJMMKJMOOOPPOPOMNKLLONLLMMNNNNPNPNNPNNOPMMOPLMOOONMLNLMNLKMNMLNLNOPONMMLNKLJIHFDEDDCDCDEEGGFIHIIIJIIIGGGEEGGEEHGHKKJLLNJKLLJLMONPPPPOMKGFCDCEGGEIHJKKJGFDDDEEEFDHIIJLMQTWWYTTRQNOKLLLMLOIIKKJLLKKHKJLMOOOOQQQRQQNNNNNNLNMLMKOMNMPONPNNNNMOOQNNOMOMMLNLKLLKMNNPNOOPMPNOLLLLKKHHGDEDACDBBGGHGIIHIJKIIIIHGGDHFGFIHHIJILJKLMNLKKNNPRSSUUROLJHGEFGIGFHIILJHGCC??BCEEFGGIJKOPRVUVSTSPOMLMJNLLMLKLMLKLLKLLLLMPPOPPRQPPPPONNMMLKLLLLILMMMNNNMNOQPPPOPNMONNMLLNKLLMNONOPONPMOONKLLLKKHIGEECCFDEEEGHJJJKJIKKJGIHGGHFGGFFHIIIIKILLLNMLNNNOQSUTURONKHGHHGIHGHHJKJHF@@>>?BDEFHJIJILQPTUTRSOMNKLLKMMMJLNKLLKKLLJKONQOPNPRQURSRPONOLKLMKKJKILKMLLOMONNPNPQOQQONPNNNOMLLMNKOONOOQOQPPMNNMKKJKGGGEEEEEEGGGKKLLLLKKJIJHIGFEGGHFHHHHIJKKKLJNLKLNNRSUUSUSNNMIHHJJIHHGIKIIGGB?=>@BDEIIHKKILNOQRRRQPNNNMNKLKLLKMNKJIKJKJJLMNNQRQRSRSSSSQOMNMMMLLLLJLIKKIMLLNOMPPQPQQONPMNLMMLLKNMMONOOOMNNMMLKLKLJJHIFFEDFGEGIKLLKJNJKJJKIIGFIGIGFHHHIIJJJLKLKNLNMMLMPRRQSRQKJJIJIIHIFHGHJLIDA@>>@ADGHJJIIJJMOPSSTQPONLLMNLJKKKKKLKKKJHKJKMLOPNQPQRRQRPPQQOMLJKKLJIJLLIJLKJMMMNOPPOPNOMMLMLMLKMLMNMNNOLPOMLLMJKKJHIIHGFHFFFGIIKNONMNMLKIIHHHGFFGFFGFHGKJJKJLJMMMILMOLPPPONNLLKKILLKIHHGHFHIHEB??@ADGGJKKKILMNPPQTSRQPNLMNKPLLKKKKKJJKJJIKLJMMMNOPPRSRSQQPOMLKLKKKJKIKJKJLMJLMMOMOPPOONMNOMKMMLMNNNLNMNNNOMKJKKIJHIHHHEFGHIHJJJKNNNONMMKLKIHIHJFHEEGGHGIJILKKKOKKKKMMMLMMKLMLLLKIKJJHGGEEGGHFEAABACDGJLKLJLKORQTSVVUQQPMNMLLMKKMMMLMLIKKKKJJJKLNONRRPQQPQPKNNLLKMIJLHIJIJKIIKLMLNNPQNNNNMLOKNMMLNMMOMNLMNMMLKKIIIHGHJGHIHHGJJLLNMOPOPMNNKJHHJGFFHGEFFHHHJJIJLKLKMMLMKKIJGHGIJJLKKKKHIFCDFEFFFECEDCEGIJNMNMONPRUUXYXVVSPNMLMLLKMMKMKIJKIIGKIKIJKNMNOPPTPPQPQONMKKKHIJIHIJIFGJJLLNNNNOMOOMONMKMLMLMMNMLNNMMMJKJHHHHGHGHHHHIIHIKKNPOPQPOMMNKHJIHJGDHFFGGGHGIKKJMJMMLKLLKGGFFEEIIJKLLKJIJGDCDFEEEDEDFDFIKMMOONNOSRUZZYZVWRQNLNJLKLKMLKMKJHIIHHHIHKKNMMMNQPQPQPQNLMMJJLIKGIHHEHHIIKLLMNMMNMMMMNMMMJKJNKNJNKMLMNKIJIHGHGFGGGHFHHGKLLLORQQSRONLHKIGFGGFFGGEIFIHJJJKMJMMMLKKKJGDFDFFIJMKMLKIIGFGDEDGEHEHHFIHILOOPOQPQSVXY[YYYTQONLNKLKKMLMKIJJIGJGHIHGJJIMLMPRMPQPPQNKLMKKIHHFGGHFGHFILILLMNKLNMLMMKNMMMKJMLMMMLJLKHGIIEHGDFFEGFHIKKNKPOQPQQOPMLKJHHHGHDHGEFHIHIJJJLKMLMMLLJKHHEFFGIJKKMNOMKJJGHGGFDEFHGHGHGHKNPPOONORUXZ[]YXVRNNLLLLLMLJKKLIKHGHHFEFFHHJLMOOPPOPPNMNMMJJJKIFHEEFFFHGJIHKJLMMLMLJMMMKKLMKMLKLKLKKJJHHGFGFCDEGFEHGGIJLMNOPPQRQQOMJJIHGGFHHGFHGGGIKIJLKLLKJLMKHIHHDFGJKONOOONMMKIIIFHFGGGGGFFDFJNNNONPRRTWY[Z[ZTSQNLLMKJLMLLJJJJIGGHGFGHGJJLKMMQPQQPPPMLMLKHJHHIFEFDFFEGJIHJJIKMKKKMKJLJLKLLILLLJLJHKGGGGGECEDDCFGEHJIJLLNPRQQQMNLLJHHHGGGGGFGHGKIHJJLLMKMKLLJMIGEDFHIJLNQQPONOMLKKHFHGGGFGFBDCHJMNPPOOPTTXZ[[YTTONLLLLLMNLLJKKHJIEHHGHHGJKMMLQQPPRNONNNMLKLIHGGFDGEFDFGGIHHIIKIIKKLLKJLLLKLLKKKKMKLJIHGEGDBCBDCDEFGFIJMKMOOOOQPMKJIIHIGFGIFHFGIIIIJMKKMMKMJLKLHGECGHIJMNPRRQROOOLMIJGEGGHEDCCBGIKMNPMNPSWVZ[XWTRONNMMMMMLMKKKJIIIIGGHHHHJLLMOORQRPQQPOPMLKIHIIGHCEDEDFDFFHHIIIKJJJLKLIMLMMKLKKLLJKIHJJGFFDCCCDEDEGEGGIJKNNPPOMOLLJIGHFHEGFGHHGIKKIKILMLMLKMLJJIHGEEGGLKNRSUTRSRNNKJHHGFDGFDCCEEIGJLNMNQTUX[ZVVTQNPMNMLKMKLKJKKKIJIJJHGIILLMNPQSRQSRROOOMLJJIGGGDEEDCDCFGFGEHGHHJLKJMKJJMMLKKMMKJMJKIHIGHFEACCCDCECEFGGKKKLNNNMMKJLIEJGHGGGGIGJGKKLLKKKMKLLLLKJIHHEDFDGLNSUSTTSQNNJIIGFEGGEGGDFGGGIIJLPQUTYVVUVQQMMLLLLLLKLMJLKJKJJJHIKJLLNPQPRQSTSQTRNPMOMJJGGGECDBCECEFEEEFHGGHJIJILKMLKLMLLLMKKKJJJIIFEEDCDBDCCBCEEFJKKMNNMNNMLIGGFFGGGGHJIJJILKLMKKKLLLMLNKIGFFDDBGJMSUVUTRQMKJHHHGHGHFHFCFGFHHGHHKPRSTWTSSRNMMKLLLMLKMKKMLLLJJJKLJNNOPPQPQSSRSTSROQOLMLJHGFGDEBDCCBCDDCDFEHGIIIKKKKKLMKLLKKKKJJKIGHEFEEDCCB@ACDEEFHIJMMMKJKLHGGIGFFHIHIGKLJLMLMLLKLMLMKLKJGHEECCAEINRTWUUSPKMIIEHHHJHHHHIJHGEGFHJKOORTWSSQPONLMLMMKLNKKJKKMLKMMMLNOONPPRQRQSSTSRRPQMMLLKHGGEDCCCCCECBCBCDEFHIHJJJKLLMKMKLMJLJKIKJIGHFEEDDBBCABDECGIIKKJKLJJIJHHIIGHHIHIJHIILKLKKJMMKLKKLJJIGFCACADHKQSSTTQOMJIHGGJIHIKKJKIGGDDFDGHKPRRSPQPOMMMMLKLLKMNKMLMLNMMMNNNNPRPQSRSTUSSSRPQPONLKIIJHGGECCBDCDBCCAEEFFHGKJKKMKKMLJKJKIIIMIIIIGHFFDEDDDBBBDEDFIGHLHKKJIIEHFHEIJHJHJJLJLKKMLLJLMKKKIJLHECB>?@CHLPRSTTPOLJKHHHIIIJKMNNKGGBABCEGLNONRNNNMNMLMKMMMMMKLLLLNNNOMPPPQOSRQSTSTURSRRPOPQNMKKJHGGFGGEEDDDCDDBBCGGGIHJJLJMKKKKJKJKJJLJJIHIIGDFEDCDACEBCFFIHIKJIIGIHGGEFFGIIKJKLKKKNLLLMLNLLLKMJKIFD???@AGKNOQSRQNOJIGGHHIILKNNMLHEA?ACEFHKNNOMNNKNNLMLLNLLNLKNMOLOPOPNPQRPPQSSTRRUSURROQOMMLJLKJIHGGGFEEEEEDCCCDFHGGIKKJKMMKKILJJKIKJJKKJJHHHEFCCCBBCBDCFHIGGHKHIIFHFFGFGJJILMLKMMLLMKLLLLNMLLKIHFCA@A@EGIOMOOOMONIIIJIGIHHLLLJJGEB@@@CDHILMMMLLLMKJLMLLLLNMLMMNOPPOOQPRQRPTQRRRQTSTSOOPLNMLMKMIIIKIHGJFDFCBFCCDEDHKIKKKLMLLLNLKJKLJLKIJIIKGIFHFDEDCBCCEEHHHIIHJGIGGFEFGGIJKKMMOMMMKLMMLNMMKKLJIIECE@ACDFFKMMMNOLKHHHGIFHJGIHIHFDBA@@A?BEHHKLLLLKKKLMKMLLLMOMNMNPPPOOPQQQSQRRPQRSQQQQOOOMJLLJKKLKKKJJIIJFFFDACDDEHFHKIKMLKLJJLKLJKLJJJJLJKJJHJGGGDCCDCDFEFGHIJHFFGGFFGEHIJJLMMONNONONNLMLNLMLLMKKIGGCBEDEEIHJJMLKJHHGHHGFGGHGFFDDACB@@@@CEIJKKKLJILMMLMMMMLMLMOMOOOOQPQRPQPRQONPQQPNPPNMLMMNJJKMMMMMMKKLHGEEEFDFEEGGHKJKKMLKKLKLKJJLKJKJMJKJHIGHHDDEDDEGFGGIIHGIGFGFEFGHHGMNLPNMNOPMMMLLMMMJMNJLLIHHGEEEGHHIGJLIKJGHEGGGFGFEDCBCA@A@A>?>BDGHIIJJIKKKKLMKMLLNLMNOOPOOQPRPPOQPOONPOPNOPNOLLKJJLLKMNKNNNNLLJHGGEEGEHGHHJJLNJNJLLLKMLJKKIJKLKLJKLHJIHFGFGFEEEFFHFHGFFGFFHFFHKKKNOPOQOQNPMMKNLLNLLMLLLIIGGFEFGGHHHIGIIGGHFHGFGFGDCC@?B@?>A>>>AEFFIIJKKKLKMKLKKLLLLKMNNONOQRSPPOONOMNLNNONMNLLKKLKKJJMNOOOONNNJJJIGFEGHGGIIKLJJMMKNLIJLKLILMLLLMMLKLIJHGHCFFEGFHHIIHHHFFFFDFGIIJMNPQRNQQONONNLLMLNJMKJKMIJGHHHIHIHIHGGFGIFGFEGDEGECA@A@?@?>?>@BCDGIIKIKKKMLJMLNLMMLMMNMPOPNPPROPNNNLLMMNMLLMLLKKJJJKNKNOOPOPOOMKIGFFHDGGHJJLKKJMNOKLLLLMLMMLLLMMLNLMKKIHGJDFFHIIHHHIIHHFGGFFHIKKLNOQQOPONNOLLMMMKLJLLMJKLJIKHJHJIIKGIHHEGGFFFEEGFGCC@A@?>=>=>=>@BHGJJLKKKKLMMKLMMKOLLLNOPMQPPQNNNNMLJMMLLKMKLIJJIIJKLNNNPPPPPMMKIJGIGGHHHHKJKJMMKMLNLMNKLMNNLMNOOMONKMKJHGGIGHHIGJIGIHHHHEGGIJJLMOOROPOOOPOOLMLKJMKLNJMKKHIJIHKIJKIHGGGEHHGGFEIGHFEDCA>>@>=??=@?BGIHJILJJLKKMLNLNMMMONNOOOQPONNONLMKKJKKMLKMKMKJJIIMKMNNPOPROOOKJIGGFGFHHHJKMMLMMMKLLLLMMMMMPNNPPNMNNLLMIKHIJJIJIGHHHKHIHHGIIILLMOPOQPQOQONMMLMNLKMLKMLIHJIJJJLJLKLJJHFIHJKJIHHGHGECBCACBAB?AA?BAEGHHJKJMKLMKLKKMMLMMMNMNONPNONNNMKMKLIKLKKLKKIIIJIJJLONNOPPPPMKJIIGFFHHIJJKJKLMMNLLMMNOMNNOQPPOQPNOOKMJJKIILIIIIIGJJJIHIIIHLIJMNNQPQPPQOPPMLLLLNMKMKLNJJJIKKLMPMMNMNLKLLMNNLMJJGHEECEEEEFBCB@>AACFHIIJKKMLMLMKKMMMLMNNNOONMONNNNKLLKKJLJKJMKLIJIHJJKLLMMMOOPNLLIIIHIIGIIIIJKKJLLLMMLMPOPOPPPQPOPPOPOMNMKKIJJGHJJIIILIHLJHIIIKOMPMQOPQPONOOOLLMLJLLMMLLLJGJJMNNRSQPNPLMNQRQQSONJHGEFGHIJGGFGDDCCCDFGFGIIKMLKKMOLNLLOMMMOMMONONNKMMMNLLLJMLLJKKJJJIJIJJIKNMLLONMKJLIIHIIGJIKKMKLMLLKKMPMNPQOSRPRQPSPOQLMKJKLLJJIKJIJIIJJKIIJLJMNNPQQRQRPOQPMLMKLLLNKNKNJKJJIKNORSSSSQPMPQSSTTRPMIHFEGGJJKJJKKIGDDCDCEFGIJIJLLKIKKLKMMMKOPLNNNLNMLJLLKKMJKKLKLLIJHJHIJIIKKLKMKNNMKKJIIIHIHJKLJNKLNKMMMOPNPQQQSRSSTQQRPOOMMLMLLIJHIHIJIKJJLKKLKMNOMPQMQOPQPNMNMLMLNMNLKLKJJJIJKLOSSVSVRQRPRSSWVVUNKHDEHHMMLMLKJGFEEDCDFFFHHIJKMLLMLMLLMNMNMNNPMNMNMLMLKKKNLLJJLKJJJJKJHJHKKIKLLKLKKKLIJHJJJJKJJKLMJMMMMNPNPQRRQRRPSRRRQOPLMLKJJKJLJIKJHLKJMLKMLNMMPNPQQQPONMOMMMNLMLKLLJMKLJIJKKQTSVVTRSTTSSSWUVSNKGFGGHMNOMMKJGEDEDCEFGHGHKJLMMMLKOLMLNMMOKNMOKMLLJLNKKJMKNMMLILJJKKHIKKIJMMKIMLKJKIIKKIJKJKJLJNKKKMKLMMMQQPRRTTRQRONONPKKLKKIJJIKKJJKJLLNMNNNOPMPOOQOPOMMOOMLJMMLMJMOJKIJIIJKLQQTVWVTWTRRRSSUSQOKHFGJJMOOLJIJEFGDBCEIGJKKKKJKJLLMMMLMLMOONMMLKMNLJKLKKKLMLKLMMMLIJJIJHJHIKLMLKLMLLMJKJJKMJJKLKMLMKNLMMNPNPRRSSRRSQPOOMLLJKKKKIGKHKLIMJLNMMNNOPOPNMOOPOOPNLNMKLLLKLMKJLMMKMKMLPRSUVUUWVTUSTRRTTPMKIGJJKNOMLJJFGGDDGFGJHLKMNKKKLNMLLLMKMKOLLLONNMLKLLKKKMLMNMNNLLKLLKLLLJJMMKLLLMNLMMLLLMJMLKMLMKMJNMNLNNOPRQTRRSPQOPMNJJKIGJJJJHILIJLMMLONQNOROOONNNNOOMNLMMLKMNMLNLLMOOONLMOOPRSTTWVTVUTURSSSSPOLLJLLMMMMLLJJEGGHGGHKMLLKLMMLMLKLMMLMMMLKMMMNMMJLKLKHJJMMMOOMOOMLLMLMMMLMLLMJONNOMLNOLLNMMMLMMMLMLKNLOPNNPPRQRPRNOMKKMHIHIHHFJIJILKMLONPPQNRQQQPOMONLPNNNMLMNJKLMLLLLKNNOPNPQRSTUUVURUSTSRRRSRPPNNMOOPOPLMLKIKIHIJKLJNNNLMNMNJKKLMLNLNKNLNMMLLKLIIMLKJKJLNNMPNMNNNONNKNNNMMMNNMNMMQOPMONNMKLLLKMMMMOOONPRQRQRQQONMLKJHIHIFGGFHIJJKKKNNNNPOOPQPONOONLNLKMNMKKMMLNLLMNLLMOSRRUSVTVWWUTTRSRSTTUUSRPORRQRQOQLMKKMKKNLNMPOOQOONLMLOKMMLMLKLKNMMMLLMJILKJJIKKMMNONPPPPOQNNONMNMNNPONOOOROQPQOPOMOMMLKOLLNNMNOOPQSRSRRONLMIGGHEFGDEHFGIJLKNNMOOQPPQOOMNPLKKMMMKLKLLKLLLKLLLMMPORTUWTVVVYXUURRQSRTRVUUSTSRQRSRQPPMLKKNLPONOPQQPOPMLKMKKMKLLKLKLOMKLLLMJJJJIIIIILKNNOPQRPQSOQPQNOOPOOPQQQQQSSSRPQNONLMMNNLMMNOOOOQPQQPPOPKKJJIHEECEEGFFGIJKNOOPPQQSOQOPNMNMKMKLLJKJMKLJMMKKLLNMOQSWVZZVVVXXVTURQRTTUWUWUTSSRRTSQPOMNLMMMMOPRQRSURQMMMKLLLMMLLLLMMKMNKKLLIGHIHIJJLJONQQRSSRPRSQQQPPPPOPPPRRTPTSSSPPOONNMMLLNNMNOLPPPQSPPQNLKHIFFEGFDEEGHGIJKMNNQQQQRRSPOONNMKJIJKKKLKKLMKMMMKLMMQRUYY[YYWYXWWTSSQPSTTTTVTTRSSRRSQPOMLNNLLMOQSQTUUQRNONJMLMLKLLLLMLNMMMMKIJJIHIHHJIMNNQRSTTTSTRSRQRRTQRPRQQSTTUTSQROOONLMLNKKMMNMNPPRQQOPNKMKHGFGDCDECDHEHKJLMOOONQSPQOQNOMMLKKKKIIIJKKILLKKLKKLMPTTY\[ZVWYYXWXURRQQSSVWTVSSRPQOPPNLLLKKLMMLNPSTVWUROMKMMKMLLLNMMLMMMMJMJIIHIGHHIJMKNQQQVTUTTSUTTSRRRRQSSTRTUUWUUTQPQPMMNMLLMMMOMNNOOPPOONMJJIHHHDFFDGGFIHJKMMPPOQQQPQRPQPNMMJJJIJJKJLJLMLLLLMLKNPTWY[ZYYYYXYYWVSURPQOTUSSRRPOPNONMMKLMKLLMMMNSTWUTPPNMLMMLLNNNKMLMLLLJKKIJIJHFJJILMPPTSUUSUWVUVTSTRQRRQRSRSVVVUTTSRSNNMMNLMLLLMMMONONPONMLMHHHHGEEFGFFHKILJMONOORQQSRPPNNMMMIJHIJIJILIJKKJMJLLMOPTVZZ[YY[ZZY[YXVTSPPRQRPSQPMNLLMLLJJIKKNLMMNMOSSTRPNNNMNKLLMKKKLLMMKLKJKJIIHIHJIKLNPRTRVUUVVWVUTTRRRPOOPURTUUTVUWSRQOONMMMMJMLMKKMNMNNOOKLJKIHGGGHJGHHHKKMLMMOOPPMQPQQOOOMKKKJIJIHIHJMLKLKKKMMLNRUU\Y[\YZZX[\ZZYVSQPNNPONMNMMKKJMKJKKKMNNIKJKNLNOOMNMNKLNKNMLKLMLKMMLLJKJIGFIIIJJNNQTSSVVWVXXWWUTTSRNRQPQSRVSTUVTSQRQOOOML