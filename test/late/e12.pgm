P5
192 64
255
KJLJNMMLKLMLKKMKKKJIJMGIJLFLJKKKMMMMNKMNNONOLMLLLLLJKIJILKKJKJLKJJKMKKNOec^cUOV]`^_aed^[NGRNJFPIKNBFBHJMKJFHXSWSGE@F>9>>KLLMKKMKMMMJLMMMKKLNNOJKHECGHKLPQTSVUWVX][\^[YWTQNMJKMOQRVYYWXWTSOMKLKKLLJMJLKLKKKKKKJLKKJKJIKIIKJJJLLLLKLLNLMNOOLLNMLMLKIJIKIIIKKJKJKJMLKLMKLMO^g_bXMZ^`cfgeb\\JITNCAMGLMCFCEJMLLLOWWXPHCA?::8:JMKLKMKMMLKLMLKKKKMNPOLIFFCGGJMOTUWXYXZYYZ[][YVRNLJIJKLOSUVWXXWRQOMLLKLLLLLKKKLKKLILKLKKKGJJJKKLKKLJLJLLNKLLLNKLMMMLKLKKIKJILLJIIKKJKKJKKJMKMMLObdf]UPRWTZea^a^YMPMNIDJHJIIDEIGCFEFHVVSOFED=BD<;KLLLLLKNLLLJKLMMNMNONOLHHDEEHJNOSUYWYY[YY[\[ZWTOJHHGHIKOQTVVWVVRQNMLLKMKKKKLMKHJJKKIKJKIKJIJLJJLIJIIJKJLMLLLJKKLKLMMLJJJIKJJKGHJJJJIJKJKLJMLMKLOhag_PPSSR\_\^d`\PNQNBFJJA?HDCIFABEHKUSPKEF?<B;@?IJMMJMLKJLMMKNMNLOLNMNMIHFCFHHKNRVXYZWZZZ[ZYWSRNKIHIFHJLPTTVTUSRPMLOLLLLKKKLJIJJKIJIIKKIJJJILKJKKKJKLNLKKKLJLKLLNLJNIKKJKHLIJHJIJJJKKIKMLIJMLLJN_^]UY\WXPOPT]a^`MLSNF@B@PPWWMMH>DMFDPQUVLDKF@>9=KLMLLLMLMMKLKNKNKLNLMMLIEEEFEHILPSVVW[X[Z[XXWRQMLJHFFHKNOSTUSTPQOOKLLKLMKKKLMKKJJIJIKKJIIJKJIJKIKMKKJLJLKIJKKKKLKKKIKIMKIJIHHKHIIKGJHMJJKKMJLLMMW\[V[d_]URUT\[]]QOQNLBDBMMSVKMDDKHFJNNVVHJJH7;8;JLLKLLLLLLLLLMNMLKNMOKKHGFCDDFGKOSTWVVXWWZYVTUQOKJHHGHKKOSSRRPPMOMKLLLLMKLLKJLJHIHHIGIJKHKKLKLJKLKKKKJIKKKLKILJKLJJJJIHKJGIFFIGIIGLIIJKKKLLJKLLO]d^[\[[_X\\`eaWTJJFHHJC?GHVWOOGEMJLQTPOKA@IC:=FGJLLMMLLLLKLLMMKLKMMKKNHIGFDDBCHHKLOTSTUUUWTUTRPNOMKJIHJMNQRQRQONKJLLMLKLKMKJJJKKIKHHJKIJJJIJJJKJIINJLKJKJKJJHHIIKHIKGHHIIIJIGIHHKIIHIKKKKLJMJILM\c\YVV_a[UV\abXROPNMJEECLMZYPOKGFIPNTLPTFEEFA@GIKLLNLJKKLLKJMLLNKMMJJJKHHFCEDFEGJONOQQRPQTUSVTRRRPPOOMKPOSRPONLLLMKKMMJMJKJLJIIHIIJIKIIIJJKHIJIIJLLJJKLJJKJHJIIIIJIIHIHHHHGGHHHHHJIJKJKLKLJNLJLLKLFJMPQQA;GEJL=@>@GG=8:9HDOJRQYPDCFFLHKRVRFI]]ZZNLKLLKLJMMMLLMMLNMLMLLJJGFEEEEEGIKIJLJMNNQQSRSTVUSSRPQQOPRNMPKLJKJLLLMLLLKKNJILJKKKHIIKKIKIKKLKILKJIIHJIKIJHIJKHIIJLHKHHIIFHFHFHJJHIHLLKJJNKKPLKLJJDLKNL@9IIDE>:=:B<;:<6CCKNTU[XIIFAHIJSXYIJbf\[LKMKNKOLLMKMMKONNMKMJKLIGHEDFEGHGIGIHIGHMONSVTXWWVWVSVSSOQQOKIJIIKKKMLLKKKKLJLJKKKIJJKHKJJHKKHKKKJIIKJHIIGHHHIIJGIGGIHIFJHHGIGFHHHJJIJKJKKJLKILMQRURNIDEIFHJ=::?7<==:2/5DDLJT[XVECF@ILMOSRMO_c^XOKLLKNMNKMLLMJLLMKLJJJJGHEEFGEKGGFFFGDFIKMOSSWXXXYYXWVTURQPNIJHJKILJKMKNKJKKKJJLIJLKJJIIKJHJKIKJHIKHGIHHJGFHIIIIJHGIIHGFHGFHGGHFFGJJJIMHLLKNLMLMNMPPJOBBDIHA=<=>=:A=;96:HHLRSTYZGCAEQKMMURRP`fZYOMMLMKKLLLNKLKMKLLKHIHHEHFEHHIIHHFDDDDDFIMPSUUXYXYYYYWVRPOOLIIGGJJKMMLMNKKKLLLKKJKKLKKKKJKIJIJIIIGJJHGIGHGGHHHJHGIGIHJHGGHGGGGGGHHIIJKKKLJLLJJLIEDIIEAA;:>==>@A@IDJF@=DGZ[ZXZWaZFE?JWYPLZa^\W_[QMKLMLLNLLJJKLLMMKKHJGFFGGIGJJJJKIEEDBCDFJMOQTSVXWX[YXVSTPNMKIKIIJLMJJOMNMMMMKKKKKKKLLHKIKJKIKJIIIIIGFIEHGIHHFHIIIFGHIHIGHHGFEHIHHIHIKKKKJKMLLLKH>>AIEFEB;;>;?BEBKEKMDBFBTWZ__X[ZG@CJQQLP[]f^YYZWLLMKKKLNKLLLMJKJLHIIFEEFGIHKLLLKIFFGCHEILNPQPSRSVWWUVTTQOMMIJJIIKMJKKLMLLMLLJMMKMJIKLLJJLKKJIHIHHFGHGIGHHGGGHHGGGIHJHGGHGGHFFHGHIHHIKKKKKKJMLLMLCF@EDAEC=@D@@=EJD?AACKMNQYYV]_\WLDEHJLLM]ah`RSWZMJMKKKMLLJMKKMKKJGIIHHHFIKKNNOPOKHGGIGIJMPMOPPPQSUVVTSRNMJKKKLKLLNKLLKMLKLMKLMLKNMLKMKJLHKKIJHHHFGHFGHGEHIHHHGIHHHIHIHGHGHGGGGHHHJIIJKKKMMKMMKNLHEECJ@HA?>@C>DHKDEECGJNHPPTSZ\[YEEFIMNEE^e`_OUURNKMLMLLLMLMNKJJJJHJHJGKMLNLQPSQQOMKIIHJLNONPOOOQRTSRRPPNMLNLMNNNMLKLLLMLKJNKMMLNMLKLKMJKKKJJJHIFGGHHGHIEGGGGIGHGIGJHHHGGHHFHHHJHIJHKIIJKLKKLJKLMQOQTXUSK=??BBHLPDJHERMQL;@CCDC?>DIGEPRJIZ_Z]VYYQLKLLLNKKMMLNKLKKJKIKLKMOORRQQRSQQOOMLMMMOPMMMKLLORPPNOMNNLONPQONONMLNJLKMMNKLNKLLMLMJLKKLKILIHJIGGGIGJFFGHHGIGHJGJIGJHHGFHHFGHGHIIJIJKMKJKKLJMMOVTRWUSSVC@<?HGMKGBKKPLGF:8>>E=7<DHHJHLOO][VTUWZXMLKNMKKLLLLMLNMKIKLKJNOQTTTTTSTTTQQOPONNMMOMJJKLOOPMOPNNOOQRSUURPOMMMLLMKLLMNMMMLLNLMMLLKKKHKIHHGHGGHHHHHHHJIIKGKJGIIHIIFHGHHHHHIHHIIJJJKLMMKLMMWXXWPU^`JABCHHHBDAGKULGF8:49>>>?C@CHQKHD\`WVRRSXMLLJJLKMLJLKKKJJKKKLMPRTUWVXUWUUTURPQQPNMMMLIHHJMMLNNLMOQQRVSTTRRQLMLKMNMMMLKMOLOKMLLLLMLKIJJIHHIEGHFGHFGGHJIJIJIIJJIHGJGGFHFIGIIIIKJIJJKMLMKKMNVX^TOP]YDDH@LNLBGFLNSMJJ9>9;?@CBJFDCNLHG]bYYRSLRLKMKMLLKMKKLNLKILIJLMPPTUXVWWUUVUTRSOOLKLKKKKJJLLMNMLMNOPRSTUUUQRNMLMKMKJOLOMMNNNMMMKMNLLLJIIHJHHHGGGGGHIIIJJKKJIJIJJIGGHHFIHIGHHJJHJIKILJLKMJLLTWcbPTNKIFEDRMIMJLDCMNPI8?<;9>IITVJDJKFMSPWTMOLILMLMLMKKLLNKJJKJHIJKNNSSWWWVXUUVTTSQOMLKIKHIJIJKKKLKKMLOPQUUTUTTRONMKMMLMNKMOMOMNNMKKLLLLJJKGJHGHHHIGGGIIKIHJILJJKJIGIIHHGHGEGGGIHIJKKKKLLLMMMLNYV_ZQOKPEGDESJEHIECHOPQI9;@:=<IHOUIFEEILGIUSPKRMLMKKLKKKLLLLLKKHIIKJLORUUUUVWUTWWUROMJJIIIKIHKHKKLKIIJJNORSUUTTPOMLLMLKKMMJMMMLONLKOLLLKKJJJJGHHHHGGIIGJHKJKJLKJJJIIHJHHJGFGEHHGIHIJJKKLLLMKMLMMZVRPPLPQIIHLQROMBB>ISTRM:684FHDDDGQLHBCINNNISWMRNLLMJKNKLMLLJJJIHIILOONPQTSVSSUVWUSQMJIHIIJHHKKJJJIIHHJKMPPTTQSQNMLLLLLLMKLLLLLNMMLKKLMLKKIGJIHGHHHHIIHHJMJLLJLKJLIJIIJHFGGGGGHHIHIJHJKJJHLMLOILSWQMHLTXOJHIRUOIDC@CXQQM4226CFFGBJUPLEAFPQQMTUPONLMLMMLLNLMLLLKIGIHIKNLNMPPQPQTUVUTSPLKHHHHIIKKKKHIFFGILMRQQPTQQLONKMMLMMLMLKMONMMKMMLLJLHHKIIHIHGGHIGLJJLJKMLKJJJJJJHIJHGHIHHIHHJHKKJKILKKKMLLJE=9;>CDEGKPOG?JG<:?>BAAA@ABFJEHMJKOLHLUWfee^[]ZRMKLLLOLKMKLLJKKJIFIIKJIIGIKLMPRUWVUSQOKHIHGGKLKKJGGFEEFJKMQRQPOOMLLMLKKMLLMKMMLLNMKKKJLHIJJHHGHHGHKIJJJKJKLLLNLMIMLKIJGGHIGGGEJIHHIGJKKKKJKIKOLLA<9>=CGCMISMA@ELA;?@BBDFDLKEJGNOLMVQORZX`hda][YSLLKKMLLMLKJMKIHJGHHFIHGDDFFIMMQSVTUURNLKKIHJLLKKGFDDCCHHLOPPPNMOMLMKLMJKLKLLLLLMKMLKIKJJHIHHHFHGHHHGHJJJKJMMLNKMJKMJHHIIFGIHHJHIJIIJJKKJKLJLMKKKLL<@GHGHNJQNDFC?BF?A@AHCHLIFNWWSTSWXPLHI]cWW[X^XMLKLLMNMLLNMNLJJKHFHGECEB@DGILLPSTUTSNOLJIJKIKKKGDDBCEGGHPOOQPOLMKNLKLKMMKLMLKKLMJJKJLJJGIFHGGGGFHGIHJJKJKMMMMNLMNJIKIIGGHIHGHHIIIJKKJKJLKLLLLJKFI:;OJILIOTRJJIBDFECGGDFQUK@NNOQVUPWNMKG^eT\^^^ZMKLMIKNMLMMLLKJJGHHFDDA@@CDDFIMPRQTSQONKGIHGJKJGGECCDFDJKMOPMMNKKKMNMLMJKKKMMJLIKLLJJJIHIIGFFGGEDFGHKJJJKMLLMMLJILLKJIHHGGFFHHHIIIJIKKLLLLLNKJNJA?7ASWQMKJQUMKRVMKOQG@HIMNL@98=DSXILNMLIMPSXaea^NKKKJKNLKKMMLKIIJEFCC@@??BCDHJNPOPQQNPNNLJJKJIHGHFBCCFGIKNNPMLMMKLKMLLNLMLKMMLKKLJKJKIIHHIHGDFGGFFHHHIJJLJKLMKKJLKJJIIKGHHIHHIIJIIIKLJKLJJKMLLMJEG?ALVNKPNTTORWVNMSMG?FGFKGF::=<MTHLKOKIRTU\`fbaOLLLIMLKMMLMKJKIIHEDBA?AABDGIKNMOPQQQQPMJJJHIIFEDDDCCEFGJMMMMLKLKKLMKLNMMKLLKKKKNLIJJJGHHJFGEDGEFFEHJHHKILMKKMLLJKKJJHHHHHIHIKIJJLKKJMLMLJKMMKLKFL=;IMAFYVOSSWNLTMQOKGHFAGKM;178SUNQVXNNUZX[fdZVNMKKKKLLLLKNJKJJIEFCB@BBDEHFJLOPQRPSQQPOKLIJHHHFCCAAAEGGJKKKJIJHMLLKKMLLLLLMKJMLKJLJJIHHIGEHFFGFGGHHHJGHHLKMLKJLLJHHJIGGKHHIHIJKJJKLLIKJMLKLKKLKJH>>EEED[[SUQPKLSQNNEEIGCGKI>:<;TSLLWXKPV\V[ed[SNLKKMLLLMLLMJKKGGEFDBECEEIJLOOPTSSSRQQPONLHIFGEECABBCADEGGHHGGHGJJJLLMOLKKLLKLHKKLIKJIHIHFFFDFFEFGFFGGIHJKKMKKKKKLJJILIGJIHJIKHKJLJLJKJJJMKKKLKKH@NIGC<@]VTV[YY\NOMHDADGFCBEFHHJCGDEGIHIX^\YZUQTLMKMLLNJKKKKKLJIJHFDFGFHLJLOQRTVSUUSTRROMJLIHGEEA??A@BBBBBDFDEDFGJJLKKKMNKLMMKKJJLJJJGHHHIGEFFEDEEGHIHHIJHIJJLJLKIJJHIHIHIGJIKIKKIIMMMJKLLLMLLMKFDIHG=:>\_WSWU\ZMGHNFIDABJC=AGQNHCAE@JMG\]TVVOQRIKLJLKKKKJLJLLLMJKJHHGJKNOPSUUVWVXVVTRRPPMLJJGDBAA>A@A>ACDAB@ACFFHHMLLLLLJMKLJKKKKJKJIGHHHGFDEFEEEEFGHGGHIKKIMJJJIJHHHIIHILJKLKJIMJLLNLLLKNJIJLI?BIKC=8:]]Z]R[[ZB=CDHKJMMJABIFJEHGFCGQMHQXQTWMNLLKMLMLLKLMPLLLMNMKKKLLLMOQRUUWWZYXYWTRRPNMKLLGEBC>>=???>A?@?A@ADDGJJKJLLNJKLKJKLJKJIJIHHHHGFFFCGFFEDGFGJIIIIIJKJIIJIIHIIIIKJIKJKJLKKMLNLLLKJLMJJIGGK=85>TWb[RR]WC=JGAFKOIJHGGFLFHFDCIMGCUSQOTTPQLLMKKLLKKLMJKMMOMNNNONPOTSSWUVXXYYXXTTSPOPNNKIGFA@@@>A?A?=?@?=@EEIHLLJLLKMLMJJLJKJHJIIJHIGFGGDECGFDFGHFHGHJIKHLJHJIJIHHIJJIJJJJKKNLLLKLNLMLMMLLLFB:<:<>DTWWUSWQPONJFGFJPKHSQTRYP?=96?BEJVYTRRMKSMMLKLLKOKLMNNNOOPQOPPQOSSTUWTUWWYZZSURPOPPPMMJIDCCB@AA@>???>>?@CGIJMMNKKKKLKMKJKJJIKIJGIIHHGGHFFFEFFGFFIFHJKIJHGHIGIHHHHJIJIKJKJLLMMMKMLLLLLMLLMFA7:=CBBTUTSSQOSLLFGHFDFNIPUYTYT?;45DDJGQUNLQJIKKKMKLNKMMKLMLNMPPSSRTRUVTUUVVVUWYXVVUQROPQPPOLKGEEBCCDC@A?>>>?ABEHJLKMKLKMJLMKMJJJJJIIIKIHHGHGGGEDEGGGGEHHJHIIIIHIHHIIIGKIJJLLKKHNLKKLKNLLMMLJMI=6448:A?MMNLUTUTJHABPSGGLORQXTWO=<9=DE@>ILQQLGIHKKLJLMLLLKMMMMOORRQRTSSVTUTSSTVVXVWTQPNNOOOQOLKJHHFFHECCBA?>???BEHIKJKMLLLLMKLLJLJJJKKJIHHJJHEHHFEFFFHGHHHHHIIHIIIIHJIJIIJLKLLKLNLNKNLLLLJKLNLLLC;::79>@MJONSPXRIGDFTUEJEJIRMRON9>C=ACA;LLTPDHNNMLLLLKMKLLKLNNONOSRSSUUUTRRQQRRSTTSOOMMKNNNNMKILJKLLJLGFBBB@AA?CFILKJMMLLMKLLJLMLLHJJJJJIKHGGHFFFFGGGGHHHIHHHIFIGJHHIHKJHJLJNMNLMLNLLNNLMKLLKMMLUNMPLG<:CEDGHLMNLGFD?DEA=B@;6=@;@CKI?<99NKFDJOQIJLMMNLLKMKJLMLNNPRRPTUTSRQRMQOPQSSROLKKIIJJLKJNMMPOSNNLJGDAA?AADEIKMMLLLKNJJKKLKKKKKIKIKKKJJIHHHHHFEGEFIGGHGIIIHFJGHJIJHJLKMMKNKNOLMKLMMKLNMMNMNTJHJIOBBIIIDFOLGKLDE=AKJCAED9;68CDHG=62<FGIEMQMELLMKLLLKMMLLMMNOMQQSUUTTPOOLLMKOMMPNMIJHIHIJHJKNQSUVUSPLHDCA@CDEGJKKKLLNLKLLKLLNJMNMMLKLIKIHHJHGIFGIGFHHGJHGIHHGHIIJHIJIJKMJMONOONKMKMLMLKLLMLLLIA@DBDGHGLBE>DIFHJCLOMMLHGCGBB88GE;;8;<@MKLMGEEGLKJMNNMKMMMLLMLOOPQRTRVSOMLJKKLLLNOMJJHHGJHHGGKMTWXZZVRNMGCDCDDEGIKKKLKLLKKKLLNKMMMKMMMLMLJJLIHIJIIHFIFGHHHHHJIHIHIGIIHKKJLNKNNOONONNMMMNMKLMLLLKG@FEANNHKIFGCGEMHENNEEHBDHLB=98BC<<7;=>FIDLEGEDKMKKJKKMNMKNNMMPOPQQTSTOOLKJHIIIKKLMLKJHGIGGHIKQUW]\[ZVPLHFDDCDGGHLJNKLLMKMLLLLMLMLMKOMMMLLLKKLIHGHGGIFHHHJGIJHJIGJJHHJKLKMMMNNNNMOMNNMLMNMKMKLMSPLSB?LJFBIPNJC<GEEB=9>@MPTP97=B>7?A@E><@?HKFLOSMKLLMKLMLKLLMMMMOQQRQPQPMNIHIIJIHIKMMKKJJGGHHINOTX[][ZUTLHFEEAEGIKJJMKKLKMLLLLLKLNLLNNOKLMMMMIJJJKJIIIHHHIHHIIIIJHGHJKLJJLNNOMOOMPMLOMNMLNMMLLMMSVPRFJPOCFNOIGD=EEFF:<ADMNSN89C@=:==C:34<9DIPORPLLMMMLLLKJMJMMONQQOQSPPOLMKGHIFIHHJKLNJIJFGIHKJMTW^[\[WQNJGGEDBEFJLJMLMMLMMMLLLNMLLMNNNOMMLMKLMLLIIHIIGHJFHJIHIIHIJJJLKLMMMNMONNONMLNMMMLNMKKLKMHIIKHNFJ<?MNGMCAHFMK@=;?KLGF@C<A=?69;:58??FHUNHFLKLKMLLLKKJLLMNQQQPPPPMNMLKIIGGHHKILLNLKJHHGFKKPOUWYZZURPKIGEDFFGIKJKJLLKLKMLNMOOMOMNNMNONNMNJKLJJHIKIJGIHIIHKIIIJJLLKMLNMMPONMNOONONNNLMMLLKMJKDBDKHMNG@DLGKIFBFEQRDEABQOEEIK>:@G<6B:8=>F@JNKDGLNKLKMMMLKJNKMONOPORQNNLKKLIIHHHJJKIKKMKJIGKGJKLNQRTWVSQNJGEEFDEFIJKKLLJLLLMLNMNOMOPOONNPNOPNKILKKJKJIIIKIIJIKKJIKLKKLLMLNNOOONNNPMNOMMLMLMLLKLKMOIJIITR]bURJONRVX[WYd^XF<;@MLRSSKOORRHI?CBFGFB?KLMLKLLLMKLMLMMMLONNMLMMLKJJIIGHJJKLLNLJHHGGGHJHLMLNQPRPOKJHGCEEFHMKKKMLLLONNONNOPNNNPPOOMOMOMMLKKIJKJJKILJHKKIIKKKKLKJMMMNNMNMONNOLNNMLLKLMKLLMMLDCEDPNc^WYJNMTXX[]]cb]@;>;JQPVTPSQTNKC==AEF@>?LNLKLLLMMJJJMKLNNMPPPONNIJKJJKKKKKMOMLLIIFFGGHGGFHJKJKMNMKIHFCEFHJJMLJMLKMOLLMMNOPOPPOPNNNPLMMKLMKKJJKJJJJJJKLKLKMLJLMNOMMMMMNMMOONNNMNLLLJLKKLLJJKDBJNPZXWYINPNOQTT`bYUHHC?GKJNNMRTGLIGCACDIC@?LMLLKKLLJMKLJKMNMOOOMNMNLKNKKLLMKNNKLLLKHFFCDEGEFHHEGKJMKJJGFDDFIHMLKLJKNLLMNNONOOOPMONNPPNNNMJLJKLJKKIJJJJJJJJLKLLMNNPOMMLNOPNOMMNNLLJKLLMLNKMKDCHCJMNQW_\TLPUUMSPV^`^XHGB=GJOOOKSTKMFGDC??IG@@KKLMLJLMLMMKOJLKMNOLNMLOLMMKLJMKMOOONKKGFDDCDDEGEEGEGGGIIJIHGFFGJKKLKLMLNNOOMNONPOOOPPPNPMNNNKMLKJKJKJJKKJJJLJKKKMLOLMONMOLNMMMMMLOKNLMLMJNLLKMJONHFNOUVX_YWZ^[WLOUUVTNMA>>?KPMNPOHC?AFA>;GBOJCGMMKLLMLLMMLMMMLMNPNMNLMMMNMNLMMMOOMMLLJIFDCCEEHGHGIGGGGHIHIJGHIHHJLKMKLLMNLNMMOOMPNOOPMONNPNNLLMJJJHKKKJIKKLJKMNMMMMMLMMNMOMMONMMMKOKNLNLMLOKMMLMOCFLTUVZ^VVW_[ZORMSWWPOFB>=LOJGHOLA@ADCA;BFNLIONMLMLLJLLLMJMLJKNOPPNLMNNMOLOMNNORPOMNLKHFFEFGGHGKHIHGHGIHIHIIKJKMMJKLMIMLLONOONONONMPMNOOMLMLKJIJJIKHIJKKKMLMKLLLNMPMNMMOMMNMNMLMLMLNMKKLMLJLLJJJDDOSPNPSSP\]]XSUKKRSJLHNHAHMPRKNNPEAACHEEGMRQPMLMMKMNNLMLKNKLNOMOONOLMMNKMLJNMOQPOOMMKJHHGFJJKKLMLJHIJJIIMLKKLKJKNNKMMMMMMLMNQOPOOPPOMMMONNKKIIHHIKIKKLKMJMMMMKNMOMONMPMMMONMKNNMLMKLKMLMILMJMPIEDUPMQPQUMSYSSOVKNLROLLMGJRNSUMHLI@CFBCAIMQURMLLLLKMLNJLMMMMLLOPOMKMNMKKLIIIJLLOPOQQOMKKHJKLKMLNMMMLMLNMLNOMPNMKIKMKLKMNMNNQMMOOQOMNNPMLMMLJJJJJGJHJKJKJKNLLLONMLPPNNLNNMNMOJMMLKKMMLLLNMLLMLP[`_XUWRR\b]ZMJPQQPRTTRORTSY[XXQQKIPLOJKLZSLMGISWINLKMLLLLMKKKNKNNOOONNNMKIIHFFHILOQSTSRRQONNNONPOPPNPLOPQRSSSPQNMLMLMLLJNKLLNMPONOPNOPMONMKMKIKIHIHKJIJILKMLMLNNNOONMOOMPNMLNOOMMMMLMMMKKLLMLLMO[`_]YVVR\aVXJILRST]ZPSQSNRZ]X[XOEIKPRMSSZYNQKJPPNKKKLLJMKMKNLKLNNPMNMNLLIFEDDCGHLNORSTUVUTSRQPRRPPRQQSSSVWVXVURQOMMLLLLMNLKNNLNNPNQNMNNOOMKJKKJHJJHIKKKJJKMNOKNPLMPMLNLMMMLMKLMKNLKLJLLJLLJLJLJKTW^ZXVVQX_WPPJQUQV_bSVRVSWUUVZXOOQPKTNNTVYRWRSXQNMLKLLLLMLLLLLNNNMNOMMKHGFCCBCDGKNPUTXWXTSUTTTSSRQQRSSUVVWZYXXUTRMNMLLKMMLLNLMNMONOMOOLNKNKJKJIJJIHJHIJKKLNNLNMKNNPNPNNMMNKMJKMMKLJKMJLMKKKKKMKNVU_[SUWQ]aSVPLROUW__WWZTTXQOPVMONSMMOLIOUVTSUQWWOKMKJJMLKMKLLMMNMMMMKMIGDCBEDDFHLMQSTUWYVUXUVVTUSSSQTSUWZ[ZZZWXXSQOLMKMLMLNNONOLNMOMNNNMNIKJJIGHHGGIJIJILLMMNNMOOMOMOOMNNLLMLKKKJKJLJMKJLLNJLMMNadcf[[YWX\_^STKGGLPO`Z^XSLLNKOOWKLEEMNHHGHOL]b^aOKLKLLKLLLLMMMLOLMLLJJJHFCCDCEEIJMQSUUVWWZXXVVVVSRRRQTUWZZZZ[YZVSPMNLKKMNLNLMLLMOMLMLMNNJJKJKIIIIIHJJKKKJJMMMOMMNNNNPMOONJMKLMJLKKKJKKKLLMKMLLNQZa^_[XTWVZ_aTULGJMKO[Z^WOMTKLPQUJEBKOLCLLEEP]e^bPKMLKMMMLMMMKKNMLMJKMIIHEDECFEHLKOORSVUXZZYZYWXTSSPOQQSUWX\\ZZZVQQNMLKLMMNLNMNMKLLKKLMMJLKJKIFIIHIJJKIJMMILMNKMONMOMPNOMLKLJLJJKKJILLLKJKKLNLLMMYZ]ZY[ZYXXPSZ][SKHLKUXXPLOKNRVJMJLGJKEMLMFMU\b`bPKLLKLKLMMLMMLLLKLKNKMMIECBDDGJKLORRRTVWYX[[[ZXTQQOOOPQUWZ[[[XXUSPOLMLNMMMNMMMLMMLNLLLLMLJJKHKLJHJJJMILLKLLNNNOMLOMNLMMLKKLLKKLJLKKJMMKKKLKJMLMO][VXX]a_ZVWPX[]WILQMPTONOPOOPOIMLNKGDINOHEIO]Y^aPLKNMLKLKMLLLKKLMLNNOJMIFECGFHKLPQSVVWXXX[]^\ZXSRONNMNOTWXYZZYYUSOONKMKK