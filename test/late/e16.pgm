P5
192 64
255
KKKNLJKMMKLMMJKJLJKKLKJKJJJIIKKKJLMKLLMMLLLLLMLLLJJJKLLKLLJIKLMMKLLLLMQTXZ[\[XZXZ\\][[YUSOMNKNJKKIKKKLLIJJKJLNOMKIGIGJLLILMMKMKLMNLKLLLNLGHJZYHFEEBEQOKQRW``TPMUacb^Z\^YCEMIJHEGPWX\`^][OLLNNNILLLLLLLKMLJJLMKLLKKKJLJKJIKJJKLJMLKKKLMKLMLLKNKMMJKJMILIJKKLKKKLIJMLLLNPUXY[YZYYYY[^][[ZWSONMLKLIIIJIHGHIHKKNONNNJHGDEEGGJJKKKLNLKNKMLJKLNLMKV]OHH>=EJLPRYYccVUVQea^b\ZWXE@LMJHHGSTTX\`\ZOKMKILKMLMLKMKLKKLLJKLLKKKILJKKJJJLKJLLKJLLLJKNLLKKKJKKHJJJKKKKLLKJKJKLJKKKLMNQTX[[[YVWVXZ\^Z]YXQQNMKIHHJJIIJHHGIHKMONMMKFFCBBDCGIILMKLNLLMLLNLOQNJOXWUTG?E@JLUX_ZdbZ]^XYUc^_ZZ[F?>DMKJFUYUWPW\ZMLMJLLMLJMLLLLLKLMJLJJMJKKIIJLJKLJJLIJJLKKMKJJJLLLMMKKKKKKKKKJKIIGIKIJKIJMLLMMQSY[[[ZXWWX\Z^\[WWTPNMIIHHIJIHJIIGHIJLNOPLJHDB@ACDHKKMMKKLLLLJMJMMLJNMVWTM>C@BFLSV[XZ^\^X\YTcg[X\ZE:;BINJJW\VZPSY^OMMLKLMKJLLKNMLKKMJKIKKLJJKKJKKJJJKMJIIJKJKLLJHJKKMKJJLJIJKIJLJIJJJJIKKKKMLKLNQRW[ZZYXZWWYY[Z[YUSOOJIHEHGLJLJKHGIHLLNOOMJHDDB@CDHIJMKJLMKLKLKLLLQQPLJINJ;<?@D?7@NSVVYYU^_Zf^FGRTBA>AFJCK]WPNJLQUKLKLKLJMLMKMMJKLIJJKKKJJKJKLIJJIKJJIJKKHJKLIKJKJJJLHJKIMJIJJIJJJIKJLKKJKLLJMLMPRVYYZYXXXVVWXWXWTPOKIIGEFHJLLKLJIJHKKMNNOKIFCCCDFGJKLLKMLMLKKJJMMNPRLCDLPA;@?>D:@JRTY_]YV^\aYFFSVC@CBBDHGY[[YPJPKJLLLLKLKJJKMIILJJJJKJJIIJJJKGJIJJKHKIIKJJKJKJLIIIJKIIJIIHIIJIJHJKJIIIMKJMKKLLNNQUVWXXUVWUTWVVWTPMLIHFGBEHJLMOLMKJJKJMNOOMHHDEEFHJLMLJKKLMLNKNKLKGLDCHKKLGBHGD>@FPPWV\^WWUT[XHJKQKIFMA<;<QU`\WVONMMMLKMKKMJKKKILLIJKJKJLJIIJHIJKKKIKIJHKJJJIJJJJKKIJHHIIIIIKHIJIJJJHIJJJLKIKKLLMORUTTWUUSRQRRSOPMLIHGDBCFIJKNPMMLJLLLLONOMLMKLLLLLKLKMLKMLMNMKKMMOGHEHQJRIBFJA=CGVLTSZXSUQY[VLPSNOLPL??A>PR\`WVKJLLLMJLLMMKJMMIKIKIKKJJLKHIJJIIIJJJKHJJKIKKJIIIJGJJKHIIIKGJHIHIJGIIJGIILJMMNKMLLMORQQQPPONMMLMLIGHFECBA?EEILOOQPMJKJKLMOOOLNNNQPNMLMLKMKMNMMLJKLLNPOOPOVVLDBDEAEGCCGDHBCEOTRL[\`]WVZ`TUQROVPPACDHMMLJMKLKJMJKKLKLJJLJIIJJKKKJIIILIKKIJLJIIJJJHIJIJHHHIIIIGHIIGHHHIJIJJJKJKJJLKMLMMOOPOKMKJLHHGGDECC@B?>AADKLPPSPMNKJHKNMOQQQSTTSSNPKLLMKKMLMMKMLNVXRRROPOID?CDELC>BHEEB<;LXQJZ_[`\\W^]_ZVNSLG@?FHIJLKKKKLLLJKLKKJKIJLLJKKJJIKJHKIHJIIKJIHIGJJIJHIIJJIIJHKIIIHJKIHJIHJKJJKKILJLJKMLNKMJKIHHGDFDBBAACB???@BEJMRTTRPLKFLJOOORTTTXVVRNPNMKMLLLLKLKLLKKPOOEMML=<BCKIJK@BFHJB6<JKHJ\W[[d_W^ZW_^NR\TGB@AJMLJKLLKMMKJKLLMJKJJJJIJIKKHILIIJJILFJKJIIIIJHIKJIJIHGIHIJHHHJIIHHKKLJIJJJKKJLJKKKJLJFGEDCCBCAB@ABAAAA@DGLORSSSQMKJJKMPQSUVZXWVTROMKMLLKLKMKLKMKLIKDBAKN>?>@EJJLFCGFFB69HMNK^YYXc`]WUU_`TMYYFD<>KNLKLMLMMLMMLLMJJJLKKJKKJHIIKHGJIIIIHIFJHHJIJHIIKIHJIIHIIGFGHIIIHGIJIIJLKKLKLKMKJKJHIFDBCAAABABABBCBBBDFKOQTSSTPMKHHJLORUWYXYWVUSOMMLMNMKLLMMLNKQLIG>;DCIGFGLQUQADB8==<ANNWVQMSR]\YX]WTUQOHHLNGKMOMLKMMLLKJLLMKLKLKKKIIJJLJJIJHJJGIIIGHHHGJIHHIGHJGJGHIJHHHHHGHIGIJIKKKKKJMLMMKIJJHGHFDEBABB@AAAFDDCFFDGKNSTSUTPMJIJLMOQVYZZZWXQPNOLLJKLLLJMLLKMJNNNC:>BLLFKQTQRCC@@C@HHOUYZSMOMW_ZXaZNOKGKFGJCIKJMLLKKLMKKKLMKKJJJLKKJJJJIIJJHIKIHHHHHKHIJHIIHHFEHIIIIIGJJJGHHHGIJIJJKJKMKLKMJIIHIJGGFBD@A@ADDEFDDFGGIJJOPQRROLMIIIKLPSTX[\XWURQOLLMJMLKKLLKLKJCDKME>EG?BLKMJOKFB>@D>EIVROQQRLLRSYU[URTHB>CDJKHKKJNJLLKKKMKJKJLKKIKILKIIJJKGIJHIIIHGJHGJIIHHIJHGGIIIHHHGHJFJIIIGGIIJIJLLLJKMMLMJKLLJKIFEBBACCEDFFGGGIFJJJLNONMKIIIJKMPSXUZXWUUQONNMJKMKLJKMLKMLHCJKA@KEAFKPKHRPHD>@GFHGVNSOOMRLTSTTWVTN@>EFJKMJLMMLLKNKLMLLKMLLKLKIILMJJIJILHIHGIHHIHGJIHJGHIJHHHKIHHIHJHGGHHGHJHHIJJKKLIMJLLJNNMONNLJHGDCDFFGFHDIIJIIHHHIHGIHIIGHIKKNQUVYXVVSPNOLMMLKMLLKLLKLLNJLKFGUXWWZ[ROY]SUNMRRZSRISM><MOTNVOLEHEJLQR]]STNKLMKLLMLLKKLMLLLLLLJLJKJJJIIGIJLHIHIHHIIJJJHIJIIJIHHHFHGGIJHHGIHJIHIIJLKIMLMLNOPPORPQKKGFGDFFHDFGIKIJJHECDDDDGGEFHHJKMPUWWWWURROLMOKKJMMNOLMMLLIGIMKMVYZ[^ZTL]^ZUUTWXTSSNVSCALMTTQOKGKLKLSU[WVXNLKMKMNKMLMLKMLLLKLLLJKKKJJIHHGHHIIJIGGHJGHHKHGHHHHGHIIHHIHEHHJJKHJKIJJKJKNJLMNNQTTSRQRNKEFDGGFHGGJKHIJFDABABADEFEHHHLLOSTWUUTQPOOMKKLMLLLLMMIKKGHQRRQRYW\VXUXXSVX[ZYXOPJOLKHFCAMQLGPMQKYV\X]X`_LNLLLKNLLMKKMLMLLLLJILJIIKJKHKIHIJGIFHIIFIHJJHKJJHFHIIHHGHGHHHJHHGIHIMLKJKKJJMLQQUTSTQPNJIHIHHHJGIIJJIGDA@?@@ACEFIJGJKKOQRVVSRPQNLMMLNMNLKMLLMMLDGKOVTXYWXXUQVTVUUYTXQILIMDJFC@AORMGJPOOXVY[\V``NLLLNLJJMMMLLMMLKLMKKKKKJJIJIIIHJIGHHHJJGGHIHJJIJIJIHJIHIGHHGKHHIIIJKKJJLLKKKKNQRTWTSQQMIIIHHIIHHHIKKKIEC??>@@FEGIGIIMMNORSSTSOOMMLLLKKLKKKJLLMKB>FEMLJRb^\YWSRTQQNGGLHDKNCCNQPJOQNKLKLFUTQSMLWPMKKLMKJLLMMMLJMLNJKLKJJJKJHJJIIJIGJIHHGIIKHJHJIHHJLJGHIHIHHIIHHJHIHKLKKLKMMKMLNSRRTSQPNMMIIJJIIGHFHJIIGDA?=>AAEGIJIIKJKMPQSSPRPOMLMMMLMJMLKKMNNIC=>BNKHK\]^WVWTXZOKODADBLMCCMKMKIKUOLFFFTQUVQQPVMLKLMKKKMMKNLLMKMLKIKJKHKJJIIIHHGIGIHHJIHHIJHLIJIHIJJHJJIHIGIIIIIHJIJLLJJKMLLLMPPOPNNNMKNLIKJHKGHHDEGIFGB>@@ADGGKIILJKLNPTSTTRPNOPLLMLMKLMMLKLLKJNJKYZONah\WYXZZ\\YX@;ADGKHDDENHFJPPHC@ERW__SRSRNLKKMLLJMNKMKLMLKKKKKJKJHIHIHIHHHHHHGIHHIGIKHLIJJLLKIIJIIJGHHHIHHJGIKJJIKJKLKMKLLMLKIMJKLLLKILIIFGEDFGEFA@@BBEHHJLLLMLNPSSUUUTSQPNKKNLLMKLJMJKKKDMKKUZMI[\]ZXUXX\YWTEBJGJKHACHGKGDFKJHDEMP\_NIOQOMNLKKLMLMKMLLKKKKIJLLJJIJJIKIGGHHHHJHGHIKGJJJKKJIIKIIIKHHJJHIIHJKLIKKMMLJJJKLJMIJHIHIIJIKMJJIIHDEDGDHGECDCEEEIKNNNNLMOPUWWWWVTSONMKKLKLMLMLKLNL:>LHNOHE88AEHIEOba\\XVNJFKKHQPYVH>ID8:@ELMZTHDQSLMLMLMLMLLLKNLMLKLJJJKIJJHJIIIFHIHIIJHHKJKHIJJJJIKJHIJIIIJIJJJJJIIIJKHKJKKLKMLKIGFDFFIIJKMKLHKGGCEDCCGFFGDEFFIIMMNNPPORUVVYYYVVTQPLLLKMKKKLMLLNJ>;GKKGEK21CGMIEE\`^aXQQOHDFGSOYUH>CB8=?BMPTPJMRPLLLLIMLMIMKKLLKLKLKKKIJJIIHIHHIGGHHGJIGJKHJJJJLKKJIKKIIIHIJJIHIIGJKJJJJIJKKKNKJIGEDDHFJJKLMMLIHHGEEECDEFFEGGGJJMKOOONPPRVXX[XXVVRPMLKMNKMLKMNJKLJHELFB@=76BEKLMJZZUROKMMBFDAOMOPGD?C;=GETSNLTSRJLLMKJKKLMKKLKMLLKIJLKKILHJHHHHIGHHIHHIHHJJKJKJKIKJJHIJHIKHHKJHJIHHIIKILJKMLMKKJIGCCFFGJLKLNMLLKIIHEFHFFHGFHFFFHKNOPPOOOSVXYY[\XUSNNMKMNIMMLMKLMIJIDHEAIB:6<<EFMQ_YPWQJMF@BBHSRNJDACC?>@HTQSSRRKJJLLLMKLMKMMLKJKKJJJLKIHHIHHGGHIGHFJHFIHKIKKJJHJLILLKHJJIGJJIIJJJIKKKJJJJJKLKKKIIFEDEGILLONQOMNKKLKHHGFGGIHHGFEGKMNNQOQNPUXX[[]YXRPOMOLKLKLLKKLMKGICI@ACC=?BGJGJHSOHOOOYSIDFBIOFA;@BCJKGIQOROJLHIMNJLKKMMMJMLLJKKKKKIJJKJIHHFHIIIGFHHHHHKHJHJLKKKKJJIGGJJHHJIGIKIHKKHKIKKKMKIKKKHHEFFGIJNMPQPQOONLIKKGFHEGFFECDFHJOMMOOOSTXWZ][YXROOLLKKMMMKKMMKLGGBC<8=?ACFJKKMJRKJJKSYUEDHEQOII@>?@FMEEQPKVGEGELKKLLMLLJMKMMLLMKIIJJHIHJIGHHGHHHHHHJHGJHJJJIJKIHIJJKIKIJIJJIJIJJHJKKKJKKKKLLKIGGFFGHILMNSQTSPQQNMLHHHFFHGGDDEEGIJLMNPPPTWYYZ[UUTPMLLKMKKMLLKNLJ?@CA<<<5=EAEKDOGLJORKMWTKNOJFHNMLH9@IJDBLOOWSOPLLMLKLLKLMLLLLLKIKKKJKJIJGFFHHGGGIHHIHHIIJJIIIJGIKGKHIJGKIJIKJLJJJJKKKKKLJKKLKLKIFEGEDEILPTTTVSQPOMHLIFFFFFDEDBFFIHJMNMPPSVWYXXURROOMMKLLMMNMMLLKE?G@><=<EHB<HGOKOPSYPMVUIIPK>>FJDE8=KJ@ANKTUKOMNMKMLLKMLMMMLMKKKLJKIIIHHJIIIHGIHHGIHGIHHIJJIHHJIKKJIIJIJJHJJIJHLKKKKKJLKLJLKJIKHHEGEFDGJNQSUVVQQONKIGHGIEGEDEEFFIHHJLLMQSUXWWVURPMNMKLLLLLLLMMKKGGEEADJNUSOO^ZY[^aZWTPSXKEKN?BLL888<E?:8><EB8;57HLMKMMMKKLLLMJJLLMLIKKJHKHHFHIHGGGIGGGHIJHHJJGJLJHJKJJIKIJIKIIHKIMKLKLKLJKJJLJKIGGECDEELORVVVUSPNLKIHGFFFHHGFFHGIGHGIGMORTWVUVQPNLMKLJLLMLKLLLLLKJEIC?IOTZST_[^]\_YZWRUOMENN>FNL55;9==;=@=EC9<86JMMLLMMMLLIKKMLKJKIKKJJHIIHIGHHGHGHGGHHIKHJJIIHIKIKIKKJILGHKKJJKJJLJILLMLLMLJJJHHGEC@CFKOSUSSUSQMKFHHGHIHIHIJIJIGGEFGHKNQTTVTRPQONKKJMOKLNLKKLKMNQMOOLLFSWON_ac_YYY\\WSOKGRPDIAH><B<==BA9:DB=C?@KKMMKKMOOMMLMKLJKKJIJJHGJIHIIHGFGFGFGHGGGIJILKIKHIJJJHIHJJIKIJKKKLILLLMMMLMMLKGHFEBA@ADINPTVUUSPMJJIFGHHIHIJKKKGFFDBGFIMPQRRRQQMNMLMKKLLLMMNKLKNWTNNPSLGMTMR^_]YUY[[VXSMPHSQCFEE>>@<9:?A97@??A?CLLKMLKKMMMKMLKMKJKJHKKLIIJIHHGGFGHIGHHHGHIHKIIHJHIJJIIHJJMLJILJJMLLJKJKMLKLLKLKIECA@@?DFMQSURSSOLKHHJIKIKJLKNLMIECBCEDFJMPOPOOMNLNLLJLMMLLNMLLMMXZLOONQRY\PVWSMQU\ccPJSOZVYZJFLEB?>BCALI@9@:958=KMLMMMLMLKLKLKKKMJJJIJKKIIKHHIIFFGFGIGHJHIHHIIHKJKKIHIIJKKJLJKKIJLIMLKJLNMKLKKJFGCBA?@EEKNQRRTPOLKJHGFHIHMKMNMKHECAA@CEGKMNOONNLLLMMLKLMNLLLJMKMXWQMLSUUZWWTSMNPT_a_LKSNWWWTSPMG?A?BHCF@89B@8:8:KKKKLKMLKKLKKKMKKMILIIJHIJGIJFFIHHIHHGJHGIIKIIJHHIKJMHIJJJKJJMKKLKLKMLLMMMLLKKIGECC?A@BDKLKPPOOOLJIHHGIHIJKKNLIFEA?@ABDFHKMOLNMLJNMJMKLKLMKLKNKLXXUTTRY]\WYZU[\Ufg\UILLONTXWXNNJBA;5CFD9=9EC?A9:ILKLLLLKMLLLKMKMJKKKJKKLKHKIJHIGIGHHIIHHHHIHJIJHIIHIIKIKLKJLLLJMMLKKMLMNMLKJLMIFGFBBDBCFFJKLNMLMKJHGIKGHHJIJJHHEFA@@@A@DGILMLLKJKMLKLLKMKMLLJLLNWYRXTYYXWWWZXXVUdg]SLOMQTSPQTSJPGD@;HGCC8>G>>A;=JMKLLKMJLKLLKKLLLKKKKLJJIJHJIIIIHGHHIHGIIIHIIHJIIJJGHIIKJKLKJKLLMKLLLMLMMMLLMKMIIHFCAEDDGFILJKKLJJHFEGEGFEGGFDECCBA@?@BCDGHKMLJJJLLLLKMOLLMMLNLMTPQSZSVYIILJIJIKQQLHADBFKLKLECBEZ\YYPUTXA=EBC@DCKLMLKKKMMLLLKMLLLLJLIKJJJHLHJJHHJJGHIIHGHJHHIKHJIKKIJJIJKKJJKLKLLMLMLLLLLLJKLLLJIGGEEECFEGHJJJIHHGGFGGGGGGFED?BA?BC@@?ACEFHKIKKJKMKMMJLLLMLKLNJLQKMMVX[`LIHLHHJFOUPKBEF@AALF?GDC\b`_WRYV=<@<<B>CJKLNMMKKNKLMMKLMKMLMKKKLKLKHKJJJJHIGHGHIHJHHHIIIIJJHJIKJKKKLKLLMMMMLMNMLMKMLMKMKKIHHEEFFHHGFIGJHHHFGGEFGEFFBD>@@A@@>>=@@CFGJIKJLKKLKKOKMMKLLMNMLOLHFWV]^IJMO?BGLKIRUFGDCB@OFFCEN\Yaab_VUILF@FG>CIMKKLKNLLKMNJMKMLNJLMKKJLLKIJHKIJHIHGHJHHJIJHIIIHJKMJJLMLLLMLMLKNOLMLMNLLMMLMLIJKKIJFHFHHJHGEHGGFFHFFGEFHFDCC@@>=??>>=>?ACGGJKKLKKMLLNLLMMLMLMJMSNIHZ[ZWDDLG@EGNHGTVHLB>A@IHGHLJZ^fk\YUQMGBCHB@ELMLNLLKLMLLNNMNMNLLNLLJLJKJKJIJJKJHHJFIIJHJIHJJJJJILJLMJNKMLMMMNMLMKLKNLLOKKMKLLLJIJHHHHHJIHFGFFGFFGFFDGGHGFC@@>>>??==<AABEHIHIJIKLJLJKMKMMKKKLMXSNPTUQOELLHNOHLAEQTVQDKFEDFEIFE[aea]_\XGG=DJFA>IKLMKMLKMKJMJKMMNMLMLNLKLLKKMKIIIKHIHHIIJIIIKIJHIIIKJLLKMKMMNNLLNKMLNLKLLLLMJLLMKIIKIJJJIJHIIEGIGGFGHEFEHHGFDBAA@>A?===<ABEFKJJLNLJLMKKLMMLLKLLMWXWPUPPPKKNKJMKH@@ILSULKAHHLHGGK``ceah^WIFAADJ;:LMMMMMMKNMLMLONPNLNMMLLMMLLKKJJHIKJIGGHJIIJHIIJJIKLJKKLMLLLLLMKOLLMLMLMLNLNKMLLKJILJIJJKLLKKKILIHLKJHHHIIGHEEDBC@CCA@?@?ACFEGJJJKLLLKLMJMMLMLMLLPUXONKMVNLHHGEKG=?HGQVIPPPHIOMDEZcccif^\GLCDA@:@JMMIJKNJMMLLMMMNKNMMNLLLLMLKLJLJIIKJKIIIJJIKJJJIKIKJKJKLMKNMNNLMLLMONNLMNMMMMMJKJKJLJJILMMMMMLKLKLMMMKLMJGGEFFEFEFCDDCABBDDHGJJIJKLLJNLKKMNMMLKLXXVTLFOQNQBG@BFGECDBMSJMRREDRQBB]`\_bc[]HKHF>>>CKLLJKLKLMMMLMMLNNMMONMMNLLJLMMJJKKKJHIJIKIIGKJKJKKKMLKLMKKLMMOLMNLNNNLLLLNMLMMLKIJIIHKMPPQPPNMMMOPRRRSNLLFEDEHGJIJGHFGDDBBCFFHGIHKJLMLLLOMKMMLLMJOTTIHKLBFLOIMKJMGINFKMLGGC>DLLHCB8:PTMLLWQOB=BHKKKKMMMMKLJMNNNKMMKMMNNLNNMMJLKMKIIIHJIIIKIJIJJJLJMKLKLKMMMNMMONLLNNMNLLMLMLMLKLJJHGJLNQQSQQRPOPQSRUUSQOLHFFGIJLKLLKIGEBBDDFEDGHGKKLLLKMNMKKLMKMHQTQJIPR@ELPMQHJKQOJLNPQCDA:CDLK@=;=QQIPPTNKB?B@LMLMMMLKMNKNOLMMLNMLLPONKLMMKJKKKKJIIIJLJMIJJLKLIJMMMLNLMNNLMNMMKLMMNLLNKLLLLKKJJIJIJLNQUSTSQSQQRSTVVTRQKHHEFILJMMLJLHFEDBDCFGEEHLLNKLMMKMLMJKLKEKQPTQLSJLFFMHFERNPRSTPNFC>AGCACHA:;DD?BVYPK8:?>JKKKKMOKLMLLMNNNMNMLNMMMNMMLKLIKLLLHJLIIIKJKJJIMLKKKMNMMMLLLMMNLNMMNLLLJLMMKMJLKIJGJJLPQUTVUTURTQTUTUTROLGFEGJKKNMLLIIGFDEEEFHHIJJKJNKJMLLMKLKLJFIQQLKKMGMKHKMFKRRJQRXRJB==GDHB?IFB>GG@CVULL<8A?KMMIKLNKNMMNNNOMMONLMNNNLNLLKLJLJLJKJKIKKJJJKKMJLMLKMJLMMNLMNPLKMMLOKMNKLLMKLMLLLKLIKNPSVUXVTVUVTSRTTSSOJGFFIKLOMKJKJFFDCCEFHHIIKKLKLLJLMKKMNLMKKNSPNNGKOPQNPLQKPTQLEEDDLJCFEGADMMIFCDCGF@DJOMMPMKMNKKKILNLLMPMNOMOOMLMMMLLKLKMJKKJIILJJIIMJJLJMJLLMLJKMOMNLOMLLNMLMNKLKNKMKOMKMKKIKLORRVVUWVWVTTRRTRRPMKHGJIMOMMMJHIFDFDHFGJKJKMKLKLLMLLLKLLLMMPVOOJPIFUTNROLNJRPRI@GC>JFDBEEFJKKISHBEKE<>HNSKSLMLLLKLNKNNMMNNMNONMMMMLMMNMLLLJKJJJKJKIILKLLLLLNKOLLNMNNMMMMLNLLPMMMLLLMMLKLLNKMNLNOQRRTWVUVVUTRRQRQTPOMLKKMMOMKNKJHGFHGHIHLKLNOLKKLLMKKLMMMKMLNWQPBHMMZXNRJERVWYXWIMHKC?CC>?HHHMMQJFFEDA=EGJDGMLKNMKMLLNMLLMMNMOLNMMMMNMNMMKMJLIKKLIJKJLIMLMJLJKLLMKKNMMLKMLMKLNKMLNKMNKKLLMNOPPQQRRRRUVSUUTTTRSRSSSRPMLNNOPPPNLJJJIGJIIKLMMNNMNLLNKLNKNKLLMLNQQXVEGRRXXQNKLQSS[TXJLLPB?E@CHHFOLKKGDA?HIGDGEEALKLKLMLKLKLNLMMONOMONPMNMKMKKKLJJJLIKKKJJKLLLJMLMLLMMMNLLNMMOMLMMMMJMMMKLLLLNNPPPQRTTTSSUUVSTRSRSRTTTQSRQQRPORPONMLKIKKLMOMMPOPNNMLLJKMLLKKJMJLMIHSVIJUTHF><:D@AHLNM[Y[VYRMQOTROPMKQV\TP`c\ZWVVPMMMMMJKMNNMLNMMMNMKONLLMMNMMMMJLLLJJIJKKLJKMLNNLMJLLLMLLMLLLKLLLKLLLLKKLLLNKNOOQSUTVVUUWUWUSQRRQSTTUUUSSRSRSRRSPONMLLLNNONONOQQONNNLMLLNJKMMMMNNKMRSLOPODCA<A><?GIRLWW]ZXSMSWTXRPKSMY[TP\`^]ZXYQMKMLKLMLMMNNMNMMNMNMONLLLLMKJMKKLIJKLJKJKKLKLMNLLMMNNMLLNMLNLKMLKMLKLMMKOLJLMMPQUUYXWVUVXWWSRQRQSRTUUVUTRTQQRSPPMMNMKONMQQQQRUSQPOLLMLKLLLKMNMMMONKSQUQI=@@<B@>;PXYWYZc`[YTPW[ZRUSLQOU\_`d]^XTZ]MMMMMLLMMLNLMLKNLMMMMLMNMMJJLIKJKLJMJKKKJMLLOMNMLMNONNMMMLNLKLKKMJLMLLKKLLLKLMOQVVZ\YWWWWWUVTSRQRQTTWUVTUSTQRQQQOLMMMMMPNOQQTUSTQOMMNKKKLLLMMLJMVSLRUQMMCDA@<@;=NSUQ^`\aWQSTX[VPVVMQJPT]`c_]YX^cNLLMMKLLMMLLLMMNMLMLLNNLKKKJKKLILKJKKIKLJMKMMJMLMMNLLLLLNKKLJMLMMJMLKNLKLJLMKOQTVV[ZZZXYYXXWTSRRQQSTVUVTQQQQOONOOLLMKKMNNNNSTVUTRPPLLMJKLLKMMMMMQH>FHN@BECB@PLAFQQMMRZLL\\ZXUXVWVUWWSOTWYX]WW_hgNKJNKMLJMMJLNLMLLMLLLLKMJLJMKIJIJIJKJKLKIMKMLLMLKMMKKNLKMKMLMLKKMKLKMLLIJLKMLNNSVZ[[Y[XXYXZXUUSSPPPTRTSSTPOOPNMMNLKILKNLNMOTTTVTRQNNLLLLKLNLLKMLPNDEHKAB@<A>KIGFIIHLXXOK_`^]XYQOLRWTPMMQW]XXXYe`PLLMLLLJLNLKLMKNMLLLLKLLKJLKJLJJJIHJJMKLMJKLLKMMMMMMMNMLMLMLKKKLMIJJLKKLKJKMONOUWY[[\[[ZXZYZZVTTRQQQPRQPONMOLMOLLLKMLLKLLKNORTTRQNLLLKMKLKMLMMLMPJEEHLOO@A@DHFHEKLOPSSORY\a]ZZ[VSVMIMPOR^ac]]Y_\MKLKLKNKLLKKLLLKNKLKKLJLKKKKLLKJILJJLKJJILOLKMNLMJKLMLJKIKJNLNLLKLKKKKJLKKLLKNPTWXZ[[YYY[Y\\ZYWSTPNPPOPNNLLMLLKKLINJNMLLKKJKNNOROMLKLKMJLMLLMLLLLMMLNQUTCD?EIHKLKMKPQSRTc_Y`\[[YQWKNMPOR``a[ZW_[NKKMKLLJ