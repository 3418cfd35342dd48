P5
192 64
255
KMJLKKLMLJJKKMLLLKMILJHKLLJIKMIKKLLMLKLJJKKKLMKKKLLLLLKLJMMKMJMLMNNNPPOPPSQQPSQRSRRSQQQRRPQPPONMNNLMLMLMKMNLMMKKLJNLLNKMKKMNLLLNLMMKLLKNMGGK[ZHGFDADPPNOQU`bTRNTba`^Y]]WDFLHHGFHOVX\^^\]OKNLLJLKNMJIJKJKMLKKLLJJLJKLLKKILIKLIIILJJJJKMKIIMJLJLKKIIJLKMLLKLKLLNJMMMMLNOQNPQNQQQRQSQQPROPQPPONNNMNNLKMKLLLKNKLLKLMLMMJKNLNNLLJLKLMLNLLKLLKNMNJZ\OIH=<DKMQQVYdeVUWRc_]b\YWVE@KLIJFGQUTVZ_\[NMKLLLLKJLMLMNLKJLKMJKKJJKKKMJLJJJKLKIJJJJJJJKHJKKKKJMJJJIMKIKKJNLLKKLNNMLNNNNMORPQPQQSQRQSOPPPQNOOMLLNMMNLNKLNKMMKMMMKMKMMKNOMLLMLMKMMJKNMJLLMLPMJPXUTUEBFBIKVW]Zcb[][VYSb^_YZ\I?A@MKKHWXUXPW\ZLLMMKKKLLKMLKKJLKKKJKLLKKJLJKJKKJJLLJKJKKKJJJKKKKMLJKILKLJJJJIKKLKKKLLLMLNNOPOQOOQQROPQQPRPOQNPPOMNNKMMOLLLMLJLLLNKLMLMOLKOMLMNKMMKNKKMMMKMMKMKNNJNMUWUN=BC@GMTU]XZa]]XZZTde[Z\[D=;BGPJKX]UWRRW]NMKMJLMMLKLKLKJJLKKLJKLKKLJLJLKKJKKJJLJJKHLIJIJKKJLIKKLJKLKLMKJJKLLMMLKNLMLMOOPQNOPOPQOPRRQONNNNOONNPMMPLMKLKLLKLLJKMMNMLKLMMMMJLMMLKLKKLNKKMLLKQQMKIIMI>=>@EA9@OSUWXXU^_[caGDRTAB=?FJBKZXQNIKRTMKKKLJLMLKJKLLJKKKLKKLJKKLIKLJKJHJILKJILIKJKKKKKJKHJKJJKJLJLJJKLJMIMKLMLMMLMNPMQOOPNNPPOPOQMPNMMOMMLMKLJKMILLMJJKLLLMKMLMNMNNMNLNNLMMNLLKKMLMLKLOONMDGON@8???C:@MRSY\]VUa]`[DEWWE?BACEGEXYYVPKOKKKLNLLMLMJKLLKMMJJKLMJLKKKJKJJKKKMIJJJLKKHJKIJJJIJJKKJMHLLKJJJJJKMLKKJLKKNMLNONPPNOOONPOPNPOOMMNNNKMKLLILJLLKMLKKLLNNMMMKLLNNLNNMMLLMMMLKMLLLMMKHKCCHLKMGBHFEBBEROYV\^WWVT\VKJLPLHHK?=9>OVaZWUNNNLKLKMKMJKKLMKKJLJKKMLKKLKJJKKJIIKIKKJJJJIIKJKJMKJIJJJLJJIKLLJKIIMLLKJLKMNMLNNLMNNOQNONNPONMNNMKMNKLJKMJLKMLLKLKMLLKLNOONMLMMMMNNNNLOMMJLKLLLMMLMHGDJPJQF@BIB?DJUOUR^XSWSYYUMPRNMLPJ>@@>NR[_[WKHLLNLKLKMKLKMJLKJKKLKIKKJILKJJKIJJIJJKKIJJJKKIKJLJJKJIJMKJKJJLILJJKKJJKJMMLLMNNPPMNMNONNONMMMLMMLMKKJKKLLKMMKKHKLMKMMLLMLLMNOMMMMMNNOKMJLLMMKLLLMOPOQOMSULBBCCBEHCFHEGCAGNUTL]]_^WUX^UTQQOWPN>BEGLJLMLLKLLNLIMLNJKMLMJKLKIKKJLLJJJKJJHJLJIJIKKJJLKKKJKJLLJKMIIJKMMKJMHMJLKLMLNLNMOLNNQONMMMKKMMLJLKJJKJKIJJIJKJLLLLMLNKMLNNNNNNMPLOMLMNKMNLMMKLLNVTRTRMPOHC=BFFLC?CHFFA<<MVRI\]]a\\X^[_VWOUKF??HHLKLKLLKLLKLMJJLLKJLLKKKJJKKLLJJKKIJJKIKHKIIKIJJJIJIJJJJLLJJJKGJLKKJKLKLKLLMMMNKMMNOONOLPMLLMMKLKLJJKJHJIKJJKJJKLMLKMMOMNNMNOOMMOLMNNNNLLKKLLNKNKKQOLGMON>>CBLJJJ@BHHHB8;LKINZYZ[bcT\^Xa^OTZTGE?@LLJJLLMLLJKLKKLLKLJJKLJHIIKKJKJKJKKIKIIJKIJJIKIIIIJJJKKKJIIIIIIKJKJLKJJLKLMLLLLMNMLLNNNMMKLKLKJLLKLJJJIIJJIKKJKMLMMLMMMMNONNOOMPNOOOMLMNMKKLLMLNOLKEABLM?A@?HIJKEDCFCC59GMNM^Z\Yab_WUT]`RMWXFD;>JKNLLMJLLKLKKKKKJKKKLJJLIKKKKIKJKJIJJKKIIKIJKKLJJKKKJIJJLJLKKLJLLKHKKKLLMLMKNLLMLLLMNNMIKJKMKJKHMJIHJIGJKKJKJKKLJMMMMNNNMOONPPNONONMLNMMMJJMLMLNOKHG=;DDHGFGLQVQADA:;;>BNMZWSNRO[ZXX_YTTQNHILOJJNLLKJLLMKMLLKKLLLLMKILKKJLJLIIKJJJLIKIIJJKJKHKJIKJJIKJKJKKKMKJJLKJMLJKJKKNKLLMJMLMMLLLMLLKJLLKKHGIIJIHHIIHIIJJMLIJKMNNONPOPPOMMMNNPMMNLLNLLMLLMMMMOOC;@BJLGLTTSSDD?@DAHHNT[ZQNOKZ`XY^XNPMHKEGJCGJLMLLMLNKLKJJKKKMNLJKKKIKMKJKKJKIJJJKKKJKIJKJKIKKJIIIKKLHJJJKJKLLLJJMJMMLLMLMLLKKLMNLJKLKKLKJJIIJJHGHIHHKIKJJKMKKJMMOMMNMPNNOOOOOOMMNOMOLKMMLJLLBDKNF@EG>EJLLLOIFE>>C@DHUOORPTLLPQXTZVSWIB>CCGLILLLLLMKLKLLJJMNMLKLKKJLIKIJKKIIJIJKJJILJJJIKJHJKIJJLKKKIKJKLKJLJIMKJKMJKLLKJKLIMJMKLLJKKKKJKJJIIIHIIHIKHIKJJIKKKMMMNOLMNOQNOPOOONOOMLLMLMNNMLLLKFCKLACKF@EJQLHQOJE@@GGIHTMSONOQJSTTR[UTOB>EEKIMMLKKMMJMNMKLKMJKLJLLLLJJKKKJLLHJIKKILIIIHKKHIIJJIKJIJKKLKKJIIJKKJLLJMLJJJMKKMLKLKLLLKJJJKKLJJLIKGIHHHIIJHHHIIJILJJLLJLLNONPPNOOOOMOOLOPMLMMLLMKMNMHLLGFU[XWY[QP\^UUMORRYTRHSO?;MNUOUNKEGFJJOR^\QRLMJMLKLKKKKMLLLKLJJJKJMKKIKKIKHKLIIJJIJIJIHJIHKJHJJKIJIKIHJILHIJJLJLLLKKLKJKKLLLKLKKLKILLKIHIIHJJJHJIJJHFIIIIIHLLLKLKMNPMOOOOOPONNMNLNNNNOLNLNLLKGJNLLWZ[Y]ZSN\\YTUSVZSTQMVSB@KMTTNNIEJJNJST[YUYOMLKLLMIKLJLNKLKJNLJLIJLIJJJHHJLJJIKIJIJJJJLIJIJJLKIJIKIJLKLIJJJJKIKIIJKJKJJJLJLLLMMLKKIKIJIJHJIFGGIHGGIJJHHGIIKLLLKMNONNNNOOONMMMPNLOLMMMNMLKLMIHQQQPTZX\VYVZYSUY\[WXONIMLKHDB@MOLENLQJXX]X]Z^`PLLLKLLLKLKMKHLJJJJJKJJLLJLJKIJIIIJKIKKHJIIJIKJJKIHIJJLJIJLKIKLLJIKLJJKKLKLKLKKKKKKKJIJJJJHJIJGHJIGHIIGGHIJHHJJJILMMMNNNONONOQOPOQMONOLNMLNMNLMKEEKLVUWWWVXSPUTVUVXTWRJKHMEKHEAAPPKIJQONXVZY[Ua`MKLLKNLKMLKJNJJKLKLJJJJIJKKJLLJIIHHJKHHHHJJJIKJJJJIIIKIJIHLKJJJKMMKJLKJLKKKJLLKJLLJJKJHIJKIIIIHJGHIGIHHGJIGIHJKJKLKMNNMPOPOPOPPPNQOMOPOONNJMLKLKC=GGLOKPb`ZZYRRRSRNIFJIDLLDCOPOKPOOKLMMHUSQSLJXRLMLLKKLKLKJLLJKLLKKJJKJIKKJIIKJIIIJKJKJIJJJJIIKKJIKKKJJJIJKJJKJLJKLJKKLKIKLLIJKKKJIKLIIKJJMJIIJHIFIHHHHHGHHHHJJKJLMKLMNNOPOQOPOQNOPNONLNNNLLLKKIC;=CMLHI\^]YUVUYZPLNCBCAMMCDPJMKHKTRMGEGSPXWRROVLLMMJLNNLMJKKKJKKKJKIIMKLKJKIIIJJKLKIJHKIILIIIJHJJIKIIHKIILILJKKLKJLLJMJKKJJLLKMKJKJKJJJKIHHJIKHGGIIIIHIHHIGGIJJKKMLLNMOONRPPOOONNOOPNNMKNNMNMKLHMLLY[MN`eYXXXZ[][\YA:@CEJGCFENIDJPNHACEQS[_RNTQKLKLKNKLKKKKKJKMJIKMIJJLJJJJKJLLIIIIJKJIKIJJJJJJHIJKLKJIKKIJKKMKLLLKKKJJKKJJKKKJKJKKJJHIJKIKHJHIIGHHIHGHGIIGIIKKKLMLMLMPNOOPPMPOQNPNOMMMNMKMLLNLEKLKUZMI[\]\ZUY[\XUTC@HFJJI@BHILEBFMLHFFLP\`LIOPMJLMLKKLLKJJKMKMJKKKJKIKKIKJKKHJIJJJJJKIIJIIIIJKKJJIKJJIJIIJJJJKILKILKLKLKJMKKJKKKKKGKJHKJHJJIHGIKGGIJHGIHJHKKJKMKLLLKNLPONPOOPOPNPNLNOLLMNLMKNK:<LJPOFF77AEJHEMc`\ZVVMIFIIIOPZWI>JD8;BBKNYVIFRRMKJLLJMKKLLIKMJLJJLIKIKKKHIJJJJIIIKKKGJHJHKIJIILKKKJJJIKIJLKIKIKKIHJKLLKKLKKIKLLJIKKKJKILJJKJJHJGIIIFIHHJGIGJHIKJMLLLNMNPNLNQONPOONLNLNONMNNNJMKA=GJLEHI42BGMJEF]^_^XPSMHEGHSOYTH?@C6A?BMPVPILQPMLMMJMKNKLLLLLLKKHLJJJJKJKJKLIJHKJJJJHHJHIJKJJIHJIHHIJJIIJKJLIILMJIMKILLLJJJJKFKKJJKMIJIIIIJJIJIHIKIGHHIKGGGJIIJLLKMLNMNMMOPPOPOPOOOONOLLNNNMMMNKHEKGAB@86BBKMNJ[]TQOKNMBEEANMPQIB@D>>GFVUNLSSSILNLNLLLLLLKKLKJJKKJKJHJKJKIJIKKJJHIJJJKIKKJLHFKIIIKJJJIJJKLMLKJIJMJMLKIKKKJIKKJKIGJIJJJIJKJJJIHIJIHHHIGHIHGJIHJJKLKLMMMMNNOOPOPMPPOLLMNMMNNKLKMKLHEIGCGA98<=DEKN^WPWQJMGABBGTUOJD?DB=>CGURRPQSKHJLNLKIKLMJJLLMJKKKLHJJIILJIJJKHJIIIJIKJJJJHJJKJJJKKIJIJKIIJKJHKKIKJJLJKKJJIKIJJIJLKKHKJKLKKLIIJIIIHHHHIHFIHGHGJJLKKLLLNNOMNNPOOPMONMNLOMMMKMJMKKJIFIB@DC>?BFIFJITPJOPQXSHDGAJOI?;@BCKLEGPQNOLMHHJMMLNKLLKJJLMLLJKJMLLJJKJJIJKKKKJJIIJKJIIGIHJJJIIKJIIKKLJIIJKIJJIKKHKJKMLIHJJIKJMKIIKKJJIKIJKIJJIJKIIIIJGHGHIJHIJJLKKLKLMONONOPONQMONNNNNMLMLMMLGGDC<6<?BDGJJLNITKKKISZRGDGEOMFF@=>AGKFHOMLTHFHGLJLLLJJJLKKKKKLMKKJKLKLJKJJIJKJIIIKIIJJJJLHKJJHJJJJJJJJKJILHJJJLLKLJKKKKJKJIKJJKLKJJKJKJJIKJJKKIMIHIIGHJJIJHIIHJIJIKKMMMLMMOMOONLNOOONNMMLLKMMLM@>CB;9;4=GEEJEMJIINSLJWSILOKFGKNKH;BIHABMONXSMPMMNLKKLMKKLKMKKKJJIKJKIJKKKJKJJJKJKKJJIIJHIIKKLIJHKJIHJJKKJJLIKJJKJLLKJKJJKJIHJJIKKJIKIKJJIILIKJKIIIGIHJKIHGIJGJJIJLKJLMKMLLNMMNOMONONLMLLLNMMMLLE?G?=<>=EFAAJEOLOOUZRMUSIJNJ?=GGCD7>JJ?DOLTUMLLNLKJKLKLLMJJJJKKLKJKJMJJILLIJJJJKIKJIJJIJKIGILHJKJJJIIJJLJKLLJKKKJLKJKKIJJIJHHKJKJIJLJJKIIJJJKJLJJIHJGKJJIGHIHGJHHJKJLLLLNLLLMNMMMNONLMMOLLMMJKMKIGEDBELPUTON_[YZaaZVSOTWLEJM@CNL879;F>89@=FC8:56ILLLLLKLJKMKLMMLIKKKKLJLKJKKJJLKIJLKHKKJKIIIKJIKKIIIHJJIKKJKJLJLIKKLJKLILKJKKKIJJIHJJIKJILJIKJKKIJLJIIIGGIIIHHHHFKFIIKKJLLNMLNLMNOMNONLLMNKNMMLMIHDH@@IOSYQT_[^^\_YXWQVONFOO>EML64>:==<?@=EC9=95ILLLLKMLKLLKJKKLKKJJJJKIJHMHIKKKJIJKJJLKIKJJHJJJJKKKKLKKKILLJJJKJJJKIKKIJIJHKKIKIJIIJKIJKKKKLIJJIIJHJIIIIHHHJJIIHHILKKKKKLMKMMMLNMLMMNNMLMLKKMLLORJNPNKHSXMP_abcXXX\[WRNJIQQAHBG>=B;:@CB9:EB>D?@KMLLMKLMLMMMKMLKLJJMJKKKMKKLKKKKJIJKJIJHKKJJJJKJLKIIJMJJKKJJKJLLKIKJJMLKJIJILJJILIKIHJJJJKIIKJKIIKHLIJIHGHHFGHIHHJIJJKJLKMMLKMMNMKMLNNNNNLMMMMKMUTMOORLEOTMR^_\YTV[\WVSNPJTOBHFF??A=;:<@:6@?>B=DKKLLLLMOKLMKKKLKKJJKMLJJKJJLJJJIKIKKIJJKIJLLKJJJJJJJJKJKHJLIJKKJJJLKKKKKKJKIJIJKJJKHKGJIKKKKJJLIIIIJHJIIIHJHHHHHGIHHIJJIJJKLKMMLMKMLLKNKKKMMLMNNWXNLNORTZ[QVWTPRT[dbQIRO[WZZIHKFA@<AD@KG?:@;967=KLMKLLMLKKMKKMKKIKKJKKKIIJKKMLJKJIJIJHIHIILIKJJIKJIIJJJIJKIKKJJKMLJLLKKKJKLJHKIJJJJHKIJJLKJJJJJJKJJIHHKJIGGIIIJHGHJIHJJJKKJJNKNMNLNLMLNKMMKLLMLNYWUMMRUU[WVVRQPPS___JKSNUXUURNKH??@CGDDB::>@9889JLMLLKLLJMJMKKJKKLLJKJLLKJJJIKKJKJKKIIJKKIJIJJHIKHKJKJKKJLKKKKLJKKLILKLLJJJMHIJJJIJIKJJJJIJIJIKJKLJIKJIHHIHGHHIIGGGKIHJJLKKKKLMLMLLLMMKNLKMMLKKMWTWVSUY]\UY]VXZWfg\VIJNONUVWYQMJB?:6FGC<?9GC@B:8IJLLKKLMJNMLLKKJMKLKLLKKKKLKKKIJJIKJLJLIIHIKJJJIJJJKJIJIJKKJJKKKLJLKKKKKKJLJKKJKKJIJIJJLJJJKKKJKMJKLHIJIJJHIHHEIGHHFHIJJIJKKJKKKKLJKKJKMLLLLLNMMY[QXVYXZVWV[XXUTcd^RMPNTTUSQSRINKF>9HF@A7;E>>@;=LLJMNMLMLKKJKNKMLILJMLLMJKHKJIKJLJJKJKJHIKLKJKILMJJLKJKJKLIJIKJKLKLMILKKLJLKKIJIKJJKKIKKJKJKKJJJJKJLJIJIHIJGHHHGHHFGGGIIIKJKIIKKLMKLKIKKNKMNLMKLTOPTZUXYIHKKHLHLPROGAGEELKLMEDCD\^XYOTVWB?CCC@ADJMLLMMLKKMLKLJKNLJLJJKKIJJJKMKKIJLKKIJJJIHIJIIILLKIIJJKKKMIKLJKKJKKKKJLLILKJJKLIKJIKIKKJKMIILJIKKKJJJIJIIIIGGGIHHIGIHIGHHJKJIHJLMKKLLLKJMLLNJMKMQKPNWZ]_MGHJKJKFPUPJDEE?BDNG@EFB]ba^WRWV=:@;>C>BJMMOMKLLKMMLMJJLKJJLJKLKJLJJILJKKJJIIKKLJJHJJLKIKIKKLKKKKLLIKJJKKLKLLLKKKJKLLIKKLKKILJJKKMKKKKKIKKJJKJKJIHHGHIFGFHGHGIHHJJIIJKIKKKLMKNKJLLLMKLMKRIKFVV]\KHNP>BFKMJRUFED@CANHEADM\[_cb_VUIKE@EE=BKLLKLJLLKJKKMLKJMKLLJKKJHLJJJHLLJJJIIJJLLJKKILJJJKMJKKLKLMKLKHKKKMKLKKKLKKKLKMLJJJKKLJKKIMKKMKJKJJKLLJIKIIIHHHHIIHGIIFHIFJJKIJJLKKLKLKKKLLKLLLJMPNHIX\[UFCHF@EGOEHSUILF=B@IHGGLJY]ef\[XQOG@DJBADLMKMKNNLLLKLKLLLJJLKKLJKJLKKKJLKIJKJIKKIJKJIIJJJJJLKKLJMLKKLKIJMJLJLKLMKLLLLKKKKKKKJLLLKMNKKLMLKJKLKKLIJJIKJJGGIGGGGFGIGHHIJGIKKMJJKKKKKJLKKLLMNXSQNVTRPEKLINQIL@APQUQFIFFFDFHFCZ^a`_a\XIF<DKD@>JMMKLJLMJKKMKLMMLKLLKJJKLJKJIKKJJJKJKJKLKJJJKJJMJJLLJKIKLKKLJJLJLKLKMMKKKMKKKIJKLKLKKMLNKMLNNMMKKKLKKKKLJIIHHGHHHGHGIIGGIHJHFIIKJIJKLLLLLKLJLLMNWUWPTPMPINKLHNLH@?KLQVLJCGHLHGEG`acb`haVHFA@DJ<:IMLLLMLKMLKLLKLLKLILMJLKKJKJKLJLLKKKKJKJIIJJJJKLKJIKKJJKJKKKKLKMJMKLLMKKKLJKKLMLKKKLKMMJNMLKLLMNLMKLJKKKJKKIIIGHGHIGFIHIIIIHJKKJJJJMKJLLKLMKLKLLRVUPNIOVPLEHGCJH?@DHRUJPMOHJPOBD[addfha[GKEC@@:?KMMKLMMKKLLLMLLLKLJNKKJMJIKKLLIKJLJKIJIJKJIJJKJKKMLKJJLKKKKLKLLLLJMLLLNKLNLKKLJNKJLKKLMONKMMNMMNMOLLLKKIIJIIJIHHGIHHIIIHIFJHGIJIKKIMJKMLJNLLNKKMUVVTLFPRNQAE@?GGGCBCJRKLSRGCPOAC]\\]bb[^HKJE?>?DJMKJLLLLMMKLKKNLLKMMMHKMKLKJLKILIIJKKKKJLJKIJJJMIKMKLLKMKKJLKKLLMKKLLLMKLOLLMLLOKKNLNMLOMMMNPMLNMKNLMMLIMMIJIIGIHHHIKEFIIKIHHJJIKIKKJKMMMLLLLLLKJOVSHHIJBFPRJMIHMHIJHLOMEIB?FLMIEA:;PSMKNWQO@<AEKKKMMKKKMKLLLLLLLMJMLKLKLLKLJIKJJJKLKJJKIKLLJKKIIKKKJKKLJJJJJKKMKKLMLKNMMLLLLLNLMNOMOMOMNMNPNONMMNMLLNMKLJJKHJIIIHGHGHHIHJHJHLLJIKKLJKLLJMLKMKLKIPTNIHRS?BOONQHJIRPMMLRQBDA<EDMJC=:<OOFOORNKC>A>KKKKMNMJKNLLKKJMLLJKLMJJKKJKJLLKJIJJLIKIJKIKJLIKLLLJJJIKKJJKJJILMMKMKKMKOMMLLLMMLLMPOMONNOOPNONNNMLMNMMLKLKJKJKKHIGIGIIIJKIHKIKIKKJLKKLLLLKMLLLLCJSORQLTJMFGMGFDQLRSQSQMGA>AHD>CJC;:BE@CUXOL9:><IMLILMLLLLMLMKLKLNMLJKKLMLKLKKLIKLKLJMJJMLJKJMKKJLIKJJJKKLKLLLNKMJKMLMLMMLMMLLPKNMNLOOMOPNOOLNNPPNPMMLMKKJLKKJJKJJHJJHIIIHJKHHJJIKLLLKKLLMLKJMLJDHPNLJJPHLIHLLFITPKQQZRLD<?FBGE=JF@=HJ?DUSLL<:B?IKKLNLMMLKJKJKKMJKKKKMKLKKLKLLJJKLKILJMIKMJLLKJJJJLJKMLLLJLJKKJLJKLLMKMPLMMMMNNMMNNONPOPPQOOOPOOOOMOONMNMLLKLJKJJIJHHIIKHJIIJJKKILLKJLMKKMMMMLLLMOWQNPGJOORNLKOKPSSKDFHDNJBGGEBDLMHHDEBGE>EJPMKNMMLLKLLLLLMKNKMLJKLLKMLJILKKJKLMKKIJJJKJJJKKKJKILJIKJLKKJLJLLMMKKLJJMLLMLLMLMOOONOOPRPOOPOQPQOPQQPNMNONKLLLMJJJHIIKIJJJHJIKKIMLJKLMLLILKKMLLMMLNRVQOIOHEUTPSPMMLSOOICGA>JFECEEEKMLJRHCDLD;@HOSJSNLMLMLKLKLMMLJMJLJJLKKKKLKLMJKKKMLJLKKKLIJLKLLJIKJJLJJKLLMLLKKKKMKMMKLLKLMKMMONOPNONPQQPRPQQRQOPPOQOPNMLONLLLMLKIKILKJKJJLIKJKJKJKMLMMLLKKLJMLLKPWRT?HKL[YMPJGRVUZVXHLJIE?AB<@HIJKLQJGECA?=DIIDGIMMKLNKMMLMLMKKKLKKJKKMKMJKLJKKMJIIKJMKJIJJKJKKMJKKKKKMJKKKJKKLLKLLKKLMLLMLMLOONPOOOOPPQOQRQSRPQQNPMONONMNMMLLLNKLLLIJKLHKIKJLLKKKLLNLLMKMNLJMMKPQYVGHPRYYRLLJPUU[UXJONQ?@DB@GHFPMMMFC@?GKGDHDFAKMLKLMKLMKKLKKMLMLJLKLLJLJJKJKKIJKILJKIJILIKLKJKKMKLLKLLJLMILILMLKMKLLOLMLLMOOPOOQPPSPQRPPPRRRRPOOQOOQNNNNMNLNLLKJKKKKLLLJLLKKKJKLKKJLKLLLMNMKLLKGTWFJURJC?:;@BEHLPMZXXWWRNSOQTQRLNOWZTQabZZXXVPLLONKKLKMKLLLKMKLKKNKLLILLKJJLMJKKILKKIKKKLLKJJKKJKKJMLJKKKILLKKMLKMMLJKKMOMNMONPOPQQQQRRRSQRQQRQRPQNNQOMNMNLMLMLLJJJLLMJKIKKKJLJLMKLLLLLMMMKMMMJNQQLQQRDB?=??<>IIQKVZ\ZXTPTVUYQQKTOZ]SP\`\]ZZWQLKLMKKLNLMLLMKKKKLLLLMLILKLLNILKMKKLKKJKLJKJJJJLIKIKJLLLLKJKMIJLLLKKLNLLMNLOONPOPQPQQRRQQSQSSPSPPQROPPOMOMLKNKLKKMJKLLJKLLKIJNJKLMLKKKMLLKLMMINKPPKSQTPI<??:BA>;NWZYW[eb\XQQW\[QXUNRPT]_`b\^XRW^NLNLMLLJLJJKKLJMJKMKMMJKKKLKMIKKIJMNKLJLKKJJKJKKLJJJJIKMKJJMLJKKKNMMJLMMMNMNNNPPPQQRQPTTSQSQQQPRQQONONNMNMNMMNMKLKMNKLKKKLKLMLKLLMKJLKLMKNLKNLKNSTMQRRLLAFA?>><=NTUR\a\aVSSSXXXRVXOPJQS^bc`[XX]bNMLLLMLKKLMKKKLLLJMKLKJJJMNKKKKJJKLJJKJLJKJKHKJJJKJJKKKKILIKLJKLKKNKKLLMMNONPMRPOORQRRRQSSRTRRSPRQQPNNOOONOMNMKLKMJMLKLKLKJKJLMLMLLLLJJLMLLLKKLNQIAFLN??DAD?NM@EPPLMUYLQ]\ZXWWUVVTUXRQTWXV_YW^hgPLMLKKMMMJMJMLJLKLKKJKJKMKLIMJLILKLKKJJKKLMIJJLKIJKIILJKJLKJJKLLKKJMKMLNNNOONQOORQRQRRQQRRRRRRRQQORNPLMMNMNKMMMLMJMJKMKLKMLLLKLMLKLMLMLLKNLLMKLMPMCEGNBCA?@>MJGFJJHLXWMM^^\^XXQPLVTSQMNQY\XVXXg_NKMKKKKMKIKMNLKKLJLJKLKKIKJJKKKKKLKLJKJLKJKKLLKJJIKJKLJJKILLLKKKKKLLLLMLPNNPOPOPQQPQRQRRTSSRSTQQRQOPONPONONLLLMMNKLMLLKLLLLKLLLNLLLLMMKMOMKKLKLMQLGFHJNMABADEDHFLONPUSMS[Z`^\[\URYMKOPQR]b`]\[b\PMKOKJLMLLMLMLIJKJLKKLLKLJLJKKKJKJKLIJLKJJKJJKJIKKLLJKJLKLJMLLKKMKLKLKMLNNPNOOPPPRQTRSQSSSSRQRQQPOQPPPOOMKLLLMMMNLLMLMLLLKKMMKKLMJMKLMLMLLKJMMLMKKMMQRURAB>DIDKJMLLRPURR`^\_\Z[[QVNMMONQ_``]\X^ZMLLKKJJL