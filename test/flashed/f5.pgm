P5
160 96
255
NNQNOONPOOJLNPUTTRRNNPSOQRTSSTUQOOOOPLNIJGEEBEJGJHNMPRUVQSVWSRURPRNNGIGJJOQRKSLMQNRRNSNLONMLMLHIDA>>?>?CEMJQQTTOOKCDIMGCBJFIFLUSLLF@EJGIFD6;>COJEORIVSFA?FDLOHBIQLPMONMOOQNOPLOOLNPQMOSPUSQUUTRSRSNQNKGKKHGIGFFGKFLPRRQUSRVVWVSUSPJNHKJHKOLPLMJSPPTVSOONNNMLKNNIEAA=;::BFIJOQTQKPJF@GJEA?EIDMQTVVQGCJQNMHB9:;>FPLHNSRKEGIIGKKKHEONQPOMNNQOMNRRQOQMQQRPMUPRPRNSUQSQLNMMMMJHIFDBGFIJMJRRRUSRUTUSWURRNMMJOLMLJMKNKNRRQRQSNMMMKLLLIIED?==8:CFIINNRQRMMHAFIIEEDHINPUUVQPKLSJIJ@74<B5=KHKNZTCCBCCKJJHEQNNQOOKMRRMOOLQNRPQPNKQPSSQUPSURSMOJNJNIHHHGHHGGIIENNLOTQVUXYVVYQRLNILKMMJMJKNONPNPQOQOOLKKNLJIIIC@><9=AFFJIKRNQQNGDFHLGGHGIPNQRUWNONRMJA@;9A=?AHGJMOIBIFAALKKGDMQQPOMMONLNNPLKOPRLSNPORPOQRQNRPKJMPJKJJLFGEEIKDGFJPNOORUVZYYXVSRPPQOLQMJKMLJGMGOOPMTOLLMMILRKKLDBA>@<?DGKJFIJSOOOJGCAFGJMNPKGKKOMJB?GOLOVQTOLFITUOZFHOQLPUOA>EGSMPOPMPNQPQPNMPOMQMPOLQTRQRQSQRIOMMJJOLQEKKHFHFGHJJHONOUTXV[[ZYTUNQPNQOONLMIJINLMLQPPKMGDJLNMLLLJGECDA@@HKJFJMMOQOKKCC@HOVSRMLJJJKE?=FKLZ[PZUNEB[\RR@ACDLPSOA;:ANNPMQQNNOMPOOMNMPNPNPKQPQOPMPMLOMOKIKKJJHMKJEHFIGEHKKMNSSUXZ^Z[QYPQQQPPOOMMJIJIIMMLMJMGHLHIMPPMMCFH@GDAAGHKDJISQSOQKDAFJOSRSPQIIOPPIACNOLSOLKQIGSTURCECATMKG@>=BOORNSRNQRLKOPHQLQNLOOPPMMNKNNJMGFMKNLNHKKIMEHHDFEIIMNLRPWSXW\YWTRTQRLOLKLLLKKHILLOPNKIHHDIKNLIJIDFHDBCDBDGFEIKPNQOOMC@EEKUUUVRMLTVTPFDROOLQMQQLPOK[SGKBGURHF=::CQQOOLLJOOMMNRMMOPNOOMPNMPPLMJJJLNHIHNKNILOGHGFGGGGJEKKSTSRZXZWYSVPPPMPONLNNNINMLPNLNMIKJJIIIINNJCE@AECGGCCGEKKKJMSURLBABKSSSV\TTURPHORPRIRWVKJPL][kcTMFBPPOMCCBDONMNQRNQPMLLONKLOPNQOOKONIJJMJJLJLGJGIJLIIMHHDDFFEEGJHLQRUUWXZXVRNSNKKNKNMOLMKLKLMILGIHJKGIIKHIJDD@AEFIEDBHGAEGELUUXMF<AISTU\^ZVURIMMSPPNQVWBFPLWagdTRKJMPRPF=CFLMNORQPRLPKQQMNNNOJNMPONNLLJGJIIHEIIHKJJIMGHFGHFGCGEFLNQUTXWTXTXTPNPMIJJKLQLJJMKJMKHIICDHFDHGIGFDDDEKLOKEHFCGC@EGOYVMD>BMQVVWZYUJLQSLNQNW\YRHO[UWRY`RKPPRUQNE@A?NRROTMKLPJPPPPMMONOPPNNPOLGJJJJEIKKNIINGGIJIEJFDDEEGHHLPQUUUVVUUOPKOKKOOPOQKKJLJOKIEJFHFDGFIJGEDEDHPPQPQJLKGBCBCFNPUQHCFNPLNX[ZXSKSQMJEHV[XRMQZU]Q^RGONSWSVMDGHEPLMJQPQPOONKPRNQOQTOQONOMKKGNIFIHJIKKIJKJKJEIHFHFFEHJLIPPUTUTSWWPQPOMNNLNONLMGIIIEHDDECEFHHGIECGFNJRRRSWQOLGICCDHNLROLJFJLLRWXXPPQRL<9?CXXVTVPfeJFMFY`a\Z\TSJFNLNPNLNNOJONNLONOLQPRSNOQLOMJIGPGKGJJKLLKMIKHJKGEIFHFEHHLNNRUUVURSPPOQPPNQJKRKIHGHEFCEDEDEDEHKIHFFKORSSTVUWVRNHDCCJMPRPHJKHKNWZTSMJPUU@;>FTWYXPYe^CCJBa_aaWWTQJFNRLNQNMOOOLSPLORTOSPQRQSRPOPMJJKNIJLIIKJKLOJKKJLIHIEGGLLJNQQTQSRPSRPLPQRQOPKKGFDHEFEHGHCEJEIKKKDFINSSQRQTRVWTPIEFGPNSRRLJLTRZZQLHDFMPPBAENRPLLVPRXVVKPae^eQMUWFCIQOOTPPMONOMNMNRRQLQRSOQRQQILOKHJGKJIKJIJKLHKHMJHIJFIHJIHMNORTRTQPMPQQQQQPKOLCEHEBIGIEEKLNIJMJIGKHNPTWVQQURRNPHICKPRVPLNMNSVXXPEBDHKLH@AEGLNLPQQPQZO>B]\VYRSYXDDLOLMOLPJPNPOKORPMSRQQSQURTQNOMLKIILLJLNKKJJKIMNFLHFGIHJLLNQMPQTSNPQQPVVWTQROGFC@HDIOMMNRMNPKMOMONONRYSVVUSUSNKJMGPOQPPGLOMNNURSJDFPPHFPVU]NGEOVOPHFA9@W]MHRWRLLPWUNMMPOMIOQPQONPPSPOQRQTRRQMQNNNNFNNKMLKLMNMKIOMKIHLIHHGKLLPROPSUPQOSRVTWUPKKBAAEHJNNQTOPOOQNTQRRRRYVZX[ZUTUOOONMMQRSPFIRSLKPOGADEOPIHTYZZNMIOROQJ879E\]LHTXQJQQ[\QPRLPNOSNNOQMRRNQRPSTSPLNPPNRMLLLJGMPKKLKPNLJMKEIJHIJGJLOMRROPROQQRRXVVQNLFCEFHGJOUSTTQPPNMSTUUQSTRUUXUUSTLMNOOKQPRQKHPTNONKDBCIJIJFQNNKJLYVLG=FIC?>QPHMEJJJORZ[PMQOPORQQMQPPPQTQSRSTOQOQNOMMMMJKKNJMMILPKLLMKLIJFIGJIJKKKPMPMLMPOTVWVRUOMIFGHGJQTWXUOTQROPNVSTVTRPTUQRQRPJKJKJHOSQPLJSVTLMH?<@FKMEFONIFAGOTLHBFB@9EQUCHHHLMIIPUNRNNLOMNSQPSPTQQRQURRRNLSMNMNPLLJMJMLMJKLINKLKJLGKJIGFHJKMNPMKOOLOUTSSRSNLJFMILMOTWWXTRRSNMQSNPSNNMKONIMNPGDFIGMQRRPPSWXLHHE7<9D[]RQNNOM@=6=TYPO?>AAFIJKPNXZKGHLUQPNQMROQRSSROVTVQUQRSQMNNOLKKKLLOQLMKKNMMMLNKJHKKKHJFGIGLNHLKJHNPQRRWQSNNJJHIKLPTVUTVQQQMKUPTPROJGJIGGLKKIE?@FINRQSQU]YOIID?9=FVVROPWURG@23NULIDA>FJJINXW]^ODGGQPNMMPNQSQVTVSTUSPPMROPOJJLNLKNHMMLLIINMMKOKNLLNLMIGJGKIIIFHLMGLQMPPUTWOOLPMHIHLOTTRTQSOQQPNQRQTNIDDFEAIEKFCD>EJKRQQV\`YLIDE96=DMQRQY_aWEB85JDGA5HHKJOV[`aWYIEIIRNONQMMPOVTTUSTRPSSPOONPJLLIJHJMKKLJMILLMLMOINMLIIKIJHMFFFHILKKKPKPORVPPPLOJKHOJISQQQRNRPONOPMNMLEEEEECHIIFF@@DEMQSTW[ZVIDFD>???EESPXTX\I@=8MMQN:AKGNSQS^WNMDB@FPQMOJMONRNSPQTSRSSRQMLQPLNNGKLMJLQMGMMLMNNLQOQOMLJKJLGIEGHFKGDLKJOPQQQOORMMMJMJKKLLJMMOUSONROSRQEF=EAAGCHIICDFEJLNTXWZYNA<=@@JDA;DPPPLTONFILROf]RIJIDFIJJBIMKFEGMOPOMNPONQPRQSQRPRSOKPJMMHHKLMMMJIKKOKKLPNKOOOOPNLLJKIHHFEHIHGIMLIKPPSPOOOOKKNJHFHIOOKMMPKINPONNGDBCABDBFC?BFECIHLRY][VMB89<ELFD>?NUONMOHIPZYUaYIIEIGB?EGHFEJOGBQNMMNOMPQQRTQQPOLRPMNNMKHKKKGJJKMLIKLOJMOMPNMPKLPLMMJNIKGIDJJJJILNOORNSLMLNLJJHHDKHJHMOMLIJKMOJOC@;@CB@A>@CFGFIJKOSVXVUPC<<?DAEFKHGNY[SOJQa`SYLPJEHHIK@AHFDGSROIQNPNKLMPNKONTQSPPQPNRMLNLKJLKHIMHMKGHMHKNKLNLLLMLLMKMJLIHHHJMMOKQOLNNMHKKKKNJJGNHEIILKMJMIEHPKJICB>D?E@?ABGGNONMPOSV_^]QG@:<@>DCNOKPYbTKPTYUUQPNGHNQONEAFHGOUVPNMLLKPMLLMOPPNQPRPPPKSMOONIKGMJCHHJIHIHJKLKKLKOKMMMPLPMLKIKJKJMLNMIMMNKJPJNMLNKJIEIFMIMGNMHIGGKHGFIDEDDADCAKNRSPVOOT[]b^THDCA@<BFFHGKS]WP\_YRZOXSKRRNHILMWTW[YZPTLQPNKPJNNMLNQNPRQRQQNKQNOLIJIIIIJFIHJJNGLIKKLIKKKMKMMNNKIGIJJLKMKOONNMKMLONNLKLMDIIILMMLKMIJKHMJHGHFFFDEFIKLQTTURRUT`cbZLDEHBBEABABESUQO`^]ZU\\cTTND;DRRX[XVTXRSLNKIMLMLLJNOKNMMOOPOQKONLMLMJKLMKGGEHMFKKIILGIKOMLMLLLKHHKHKKIOPSQMMKJNLMMONMLKJIHNKOMJMNMPKLHNMEKEIGFDCDJFKNQROSMQX`ee^OKKKEEGDCB;@PTNFRYd_Zd[a?9:9ACLWN[^WRYTXLKKILLLMLJLHMKMPNORSTQNMLMKHJLLJLHGLHAIGKILIMIHHJKKKLMIKNHKKPMMPNNKJNMINLPNPKJJNJEGJLLNONMMJNKMLJJKGIECA>@>@INKNLMMYbc^\UNKIIFRKFE>CMPNKXX`f^]S`E>BBFBTULTZZMLQNLKKLKLLGJLJLJRLOQNQPQSPOMMJGKKKJJFHFDGFFGHIDGKLINLPLMOMJIMGIHJLKPPPKJHJKKLNLMMMHIIJIIPQPQQQOQOPPKJIGDECB?=?BBCEFKQUY[`ZVRSRTIKVXPIFFADLP[\^^IKJMVINJGPY]NLPMSMPIIMLJIJFMJKMLHILOMMQSNSQTPQLMKJJLGGFHGFGAHEIDJIFJILMKMILHGJLDGGKONMLOMJKKHOPPNMJIIIKLJOKLNNOJJOPKMIHFFCB@<7=<@@DDKPNRX\\TQKWVPIXYSOGGDEPNXWWTJDJKSNI?NSVWKFIMTNMKJKIJIJHKIJKJMKPLKMSROTOLQMKKLKLHHHHDCEFGHHEEFEFKKNMJNMHJIIIIHLKJOPNOKKJJJORNMKNIGKEJKPNMNLNJMLNLLIGIDGDA<:;==<>BELMJRV[YORUVOMYVUTLDEDKNPSIUGMGKQSIHGR[VE>79IMPQLJLHJJHFKKGKJKLLKPNNSOMRRNMMHKHJHGFGHGFEFGIJGFKJLIMNMMKIGGFGIKHLMLMMNLJHLMLKLHKIKEJIMMONIHHIFIIIFJFEEF@E>=?DBA?FFJJLKPVXRUYSPSVTTTTKBHGJLMLOJGDGVU@HNTVQGL==ENNPMMOJHKJHNJIHLJOKLNLSPOPPNNKNJHKLIEFFEDGFHGFFJKHLQLOMMKHLIFGEEJJELRPMKIHEGHLLNHFGFEDJJMNMEGDDGEHFEECABBD>EAEFHFCDJJJHLRQXZ\XOMKTSOOWLEFIQLTXVI=BKPPJU^YWXSQTHHRRRQMKIILIIILHIJKJKOMPOOSMOLKJKLJLKEMGKGGGFFIIJGJOMPLPLOMKKDHGDCJMKMNPMMJKKIFEJKIIKEFGIJKMLDCEBCCG?@=CEC<ABBFHNJIEGNNJLMJSRU[UNJINNMNUQKDKKHKOPL@KSUPJRWZT[XUQRKOLRQPNKHKHLIHILKJKMINKMQPQKNLLNLNIJJKGHHLGHINJLGHJLLKNMIKIHKFIGLEMJPPNPOOJJHHGFEDFGFDEGKFLJICACADEB@BCF@=@@GHNHNHBHMOOONQPNQTUOLHJLFLLIIJEDFIRNKB79BEAMRJ\]]XKFKLQTPNONILLLKFKIJLKPLNONPRKPMLHLILINIHMKKIMNIIHMLKKKLKLKHNMKJIIJJIKQPVTPPONHGJDEHGHFEHDHLKJIDFFEGHEDCEGCD?BGGMOMKEFGNPVTUVUSURPKCEFGHIMJNMDAMIIRNB:BQE>EIMX[STQFKJNMPMMLIJIKGIMIMIHHJNKMLNMKLJLJLGJJJLILNJNRNMNNKNMKNLKOHOKLLILLMRSRTWSRORLIKIGFGFJEFIKJIKLFHFJJLKJFHEGHGHFIORSNNHGJNQPUYXZ[VPOIC@FGEGHKJNCFGGNMSY^[fbPMZ[XVMIJDD=AJONMKKINIKEIKIGKKNJJKPIPIOIJHLKIOLMMMNMNSRMSNNNHLNLHLKLKMKMMOPQTUZYTVRNOIJIHGHDIHGGIGHFMEFFGLKLNKIEHLKIGLTVVQNLKJNNST[\Z[TNKGFAHCDDDGLQJJEIKIZ^[\ciQQROQQIDIHF?CAROOJILOJKJLHIIIOONMOMNMMJLKHGKKKMOQQPPOOOPQRNMNMNNJJJLIMLMNRRSWXWTVVUPOKJIJIJEGHJHIGJIGIJCIFMKGIIKHKLONPUXZVVRQNQLSU[c`]SMLFI@DEMJ=APXOGCKPTejdgX[WXJNLOECFFFCC=RTQMLNMFILGLKJPQNMONMKLNKIJJJLIOKNOMPMRSPTQSOOOOILJJJHNINMNPUYZWTUUSSSKKKKOJLDDFGLKHGFFFBDBDGONIQKKNRQSSWZ[XTVQPLLQY]_\VRNJGD>?CLL?BISKHELSQYa^aWPQVKEMLF?EEEI?>PMOMNINIGLKIHMJLONNLIPLNKKMLJKLKJKQPOSQSOTSRRQMKKMLMOIJKMOLSSXVTTUTSRNKJNMKIFJFIILJHGFGEBBB@FJNLOLNKQUU[^\XWURSPNJNR\_\XQFGFE?DJHIDCAGNTORPNYa]UZZY\TUWQCCEFHMFHQMLLJIKJGIKNNKNMMMKLNNOLOLMNGOMQKONORMQTSSRVSRQSLIILMIKPPNWRUQQQVSPSRTLONMLLLGGJJKGHEGFEAA=@EIKOQQRSUYY[^ZVVUVXURNIOV\]SNHHHDDJLHIOGGETWSXNTX`VYbf]XRTXO<CIKIOPKLOMLJJOKOLJHKNNNKMNQPONMNINIKINLMLMNSSPOTUVQROTMKHKJJJPLOONKRSPQWSRRQQPLNNMOLMHKLFJJHEFCA@DAFKLMSTSWWUWYWZXTSOTTRORRZYZTGIHIJLKQFNONFEQRZRFDO[_]keUZYT_UCAE?HNWVNOPNPGJMLGHHHJMKKLQMTQPMONMLLJMMKJLKKOQOPSRPSRQPOLJKHKLNMMLMNMPRTSUSQSPTOMLMLHGIHDGJFCJGDFCFJOOSTUUWVWVVVXRQVXWYUTNNUYWPIHHGKMJKLKQQMHQJOUFCUQ_\gbSOWT\U??E@NMVWMKLMIKFHCJLHIKLMMLNQOQKLNQJKNKLONNQJNMNPOPROONLLIKHJJKPMMNKMMKNNPRUVWRVTRMPLNGHFKHHD?FHDHIIINMOSTXTY\WQPRTRUZ\\[YWNSVWSQIJGEEFEDIJMNSXOKMNLRMHOW[YPY[aPSIHQRTROJMQOOIIJHKIDGGJNIMLPRRPKQJMNLLKKIJIOKINPNOQQQROKJIJJKJLJNKOMKJNKONUTZUVWSRPRMLKIGDAAEDDGDHJKJLNSVU[[[YXTRQQTZ_cb_XSWRPTRNJJCBGDADGFKMTZULLLFG?<NVWVMZcXQMEGLPQTLIQNONKGIHLIDKKIJOQLOPTQONMLMLJLOOOLMJKLKKMTLNNPNLFKHJJINMLILKHKLKSTSWWVURTSRMJIHDEC?BDDDFIKKMMPPQRVX[UWONNRSXZ_b\WSVXUSPQLHC>C@CIFACHX\ZVMNJE>AADQXZ[U]VXJQKQPROOPNMKLJKIEJIFGFIHJKQQPPNQMKJJIILJKMKLLFINNTQROMKLHGLMHKKJKJHIILJMOSSYYUVVRRQOJIIGEBAAABCHGLKKQNPPQVXYVUUNRPTXY]^VVUUTWSRQLGDADEJLG@AFV`ZSKNORDF>IFRYP[YYUNNIGOOMROKOJNGIFHEEDFFJKKOQMPPOLMNNKLOMJIMMFLLKKMLMNLKJJMLHMKMIKIMDIJFLLQWXVWVURUTSOPMIHHEAC@CBLKKMOOONPOPTTWVTRRQUW\\\WSOOOTWUPLJE@HKNKB>AHRTXVHBQVTSWa>>DFPPELKODAJMLOLNMMIKGHIJHCFJDJINPJNOPQPOMIMNQKKMLHLLKKNOOPOOIHJKIHLMPKOMGFGIHLRQUVTSUQPQRNLILHECDAA?@GIKNQOLSRPONPXTTURUTYX_\URNOPRXUSNMBEHMNKB@CKQTVPFNVOb_d[<;?BOL@KRQB?JGLOMKMLLLIIJFEGCEGIJLPPJOMOLNOMMMNMKKILMLLNOJNSPMKMNLJOPPNLMNIKFLQMPRUTUTQTSQKNLLLGGDAEEBEGLLOQTROOONMRQSRUUSRYY^^ZRQQQY`XUTNFJQSNLLNSJMUMNKRKHXYX[82BAAFEJNQ@;NPRSQMMMJLHJGGHHDGHKINNKOPPKRKNMNPKLOKLKJJKPLNNOILNROPORNPQMNOLIJLLNQOURUURSTNJHJKKFGBCCDABJNOSOPQROLLJKNQRRWXWSSYXWRPSW_a^XMJGJQSHKTUSNOQQOONEEQZYT;?B>FBBFPWFDNTQUNONNOLNDCGJEGEIIKKJMILNRONNPNPPQQMLLKJINMQQQRKROQNTQSNONPJJOLMNQNRRSVXTRNLKIHMGHH@@AA@CLMRTSSVQMPNMONOTSWX[TVTRTSUV\]c\WRJEAHHFGY_ZZPQYZOIIMTXTP@<A6887Cdm^\SSUXMSNOKMNKFFGFIEHKEJNOOGRMLOQPNPNSOLMMKNMNQMONSPRPSPQPQTSNMNOKKPNQNMQTUSVSQNHJIIGCEDD@DEJOQUUUTUPUOOLNNNWYXYYUTQNKQTW^adaXMKECHIEL[_\[XUXVJLVTVYNNDCF98;:EhheeRVZ[NRQNMNNILIEHGGKGJKNONQONRPRROOPQLRQLNNMQPQRRMTQRUORRQTONNPPOKOONPQNUSTTQNKJKEEEBBBEFHIKOPVVWW[YYOLOPPQSWWWZRSOPQVTU[^aaZLDDKKGHR`a]Z]]Y\KEGGOXGDC9FBAJAA`lkiYVQLRUPNSQINIGHHFFJLIKNLPOOQPSOPNNRPPPQQONNQSPOTUTUURVTSTOQPQOOLNQOQPPTPTTWRPKIGHH@CDFINGLNQSXYZZXVYQOOOLOQRTSPUSQRTV[SU_^]ZJHHLNJNOZZZZ][bWBFBAWWMD=@E@LG@F[]dg\TMTRVRONRLOKJHKGGIIKINQNOQOQSSSTRRPQQUROOONPTRUSQTUTTVROTVRLNOLNNOTPMPRPTRRPMKIGC?GJJGMONSQUVXZWVVWRMOPQNNMTOVXVVVWV^YWUUUQIHHJUVVNTPSNSSWOCBB<I@5=OLILOULJOS[dcZX]RTPMNMMNLHIHJMLJKNKNPPNOSTUQVSPRROPLQPRQPOOTUWSTRRUVQQQMLNNNNOORPOORPQQQNMMIFDJCIKLNRROTWYWWURRQNOLPRQKLLNTTXVSV]WZSSQOLJHHNPWNLLNLHKJRL:BB89>8;QQJVVONLNWYY[WZ\RSRPSOOQLLKLFLLMJMLPPOORORRQSRNQPPSTOPPPSOQTRQUSRUQSNSTPPOOJMRNOOPOOSNTTNLJGFGEGGNQQSNQTUVVVOQPPRMLPPONLNQQRUVXTX_XVRQOHC@CHPMLJKOUXVWTTGKGAFR?CAK@DQQNVOQUUOMSURPOPKPNNMOMNKMKKJONQRNQQOQQQTSRSRQNUOOJMPPRRRQQRTUTOSPOMSNMRMMLRMLNLSOMSRQMKJIGGOMMNQOVUSVVQOQPOQMMLPMKQQOORTTTTVZZTPRNM@>AELLJNITWVVSYZOPF@NTM@EE@BUQWZSLSSLHLMQRORNMOPNKLKMKMNKKQLNNORQOORPRQROQQPLNMPPORNRNPTOROSMTMOLJMMHLPMIOOOOOMNMPOGKNLJMONONSORUQRRLOKJNONNQMMQLPOMMPOTSRTSKQNLILEHKLKNMNPPNMQTLPKOOONOPMJKQMOOPKQQPKIOQRNPRMJJKJMNOMOMONQOMMNQMPPOPSRSRORVLPNPNLMRONSOPNQOPPPNLLOKKMMPLMNMLOPQLNLLNKKMKNNONPPMRNLNKLLPNOMNPOMLMQIMNOQLPOPLPNPMJLLMMMPMNPOMNLKLKJNQLKNMINMNKNOLOQOKLNNNKPOOQNLOOLMKPMMONLOPOLNSPOQQOROQLPOMKNOMOMQPNOSOQOOOQPPNMNONNNLPLLOMJMRPMMMPOMLMMMPPMNOLNOOMOKKKPMQNJNRQPONMJMONRLLNOMMJMNROKLQNMOLKPKNLNKMQPQONMNJMQPLMOJNOJOLONONPOOLMNJNNJLLOMNMQOOMMPMNOOOPPPNQROMONMPNQQNLQOORJKNIJMLNOLOMMKNLNPMJOOKMLLOMNPLMPNQKQOMNPNPONPMMPPPPMJKLNMMLNOLPPNQKLOMKNNNOOMOONMIJKNOOONNOLLMNNNONNLLNNRNONTNOQOMNKNONMKLKNLOLJPRONMONNOMONPPOOQOLMKTLMQNOMMPPPPMLNMPKOMNRMNOLNKJNMIPMOLLKNLONNPNMNMMNONJONLLOPMOMJNOMLMMPPOQQNLSMPMNNPKOORONPPMMMMKPNMPJMLMNIKLNNOOOLNOLMQOMIQLPPNNORKKRNNOQPPMPOQMONQJPOPLNMKNNKLOMNNQQMONLLOKLOLONPPJNNNLSLKLOOLLPNMLSOLMLPMNNQMKNMLMMOLHNPINOLOKMJMMLLJOQNMQNNLMKPOKQMMNLPPMKOMKPNNNMPQLKOPMLKOLOLPKLOKONNRPPOLNHKPRNNQLJMNNOJRJQMPMQOMLOLOMNNONPLNONIOHPMLNNMLORPMHPLOMONKSLQPNKLINKPNOMMGMMLNKMKOQOONLOMQNQMMKOKMPMMMOOONNNKPPLPOKNOMJNJNMMKKKLPNPQKOKNONNPONGNLNMLLLOOQPOONNLKPMLJOMLHOOLINQLMPPNNNMNOMMOLKRNKQLMPMLPMMKNQNLOKOOPPNRMOQNMKPONPQPOLLQMKNNMKMOLQLKMOOLMPLPMNMOPOOKMMNPPNNMLMMQNKNOLJLQLNMLLKMIQPNLNPMPNLMMKRONOOONPKLNNMNQOPJMOLOLKNLKKMMNMNLMKNMOKKOMMRLKMMNNONJHMIOOMKPNLKKMNLPMJOMRLKJLNNQMMQKKNPONNNRKNLMPNPPPKOPKNQKNMOORMPNNHPKKOLLMKPLLPLJNNPMOPQOKONNPONOPMONNOPNMNKMLPMONLNMPPLMQLKNMMOMLMNROLQLONNNPNMJONJNLPRKLONMPMMONNMNKOMNNMLOMOMMMNNMLOPKPMNPMNONNLNMKMOPMLOLMOOMMMOONKKLNNMMOLMMLLPOOMNNLNQLMMKPLNLPNJOLOMNLKRPRLQNLLMPPNJJLJLNQKMMKNOKLONPONNOOMMLOKLNLLLNOONPMQJNMPNMJLOPLNNPMOPOJLLKNPPMOOMOJMLQMNNPPPLNOLLMQNNOLLLRLOLKOMPMNKOKLPJOMNNRNOKQMPPMNHLQOKLOKQLRLMJMNQMOQNOOQPLLOPNOPPMOOKMKNNONJNQLORTPJKLMJONLPKPLKNNQMQMOTOMPNILRKMONMOQMPOMMNMMOOLJMNMIKOMOJNNOOMOONKOOLOOKJLQNONLOOMJNONNOMOKKQLPNMPLONPPQMJLPOLNJNONMMLNMONKJMNLLNMOSOLNNJMLPLOKRMPMNOQMMLOOOQOOLOONNKNNPSNLKMPLKMNNPOOOLOMNNLMQNPIQMOLMQNOMQKPMNLJMKONNNLPHOLLLOOMLNQMLKPNNLOKLOLNLGONLNONLLKLOMLIMLNOOOQPOOPMRLQMPOKMMNMLLPLOOMNMNLQNPMOMINNQOMPMNMMMNNPPONKOMNLOKOPLLMMLMLOOJMOMOLNNLPPLQPPLKNKOONJMOKONKLOOMOMKNMONPLLNQOKMNONOMONNMNMNMLKNKLOPLRJNNMLNOPLLPNMJOLKLLMQNLNHOPQLLMNKLMPLKNQINQOOMOMPLONLNOOMOOMKOOLOOOQLMLNNMOOLQOLQNJJGMKLNMLKLMMPLNQNLNKLKOOLQMOLNLQKOMQMNMNMLNMNPNKOONLONJNOOLNOOMPMOMOOJMLNLMJKLQOMOGONPLNONOLOMOPOMQPMNLOPNNKQONOMOJKMLOKLIPMKPMMQLPMLNLLMLLPNNPOQMMMKINRHNJPQNMMTNMPLMMNLMMRKLKLQNJJONPMMKNISLMNPMLKMLNMNPKNLPMPJMPKJLLSSLNKKOKLNLKLNOMLSIPOLOMONQMMMOQNLKLLLOOKNMMNMOMOKLOQNLPPNMKKNLKOLPNNNMMMKQMLLOOOKMMNRKMNNMKOOMPJMKMKKMNOONPPOKKQMLLMLKLKQPLQOMLOPJNQMOMMQPONNMOLMOQILNKLLLNMLMNKNPQJKONONLLLKNMLMMMMPILMNNNOQMOOOOLMQONOPOLNNNLOLKNLNPLMMMNJKMQONLJLNKJOONOPNPMIPMPNJOMMOOMKOMLLPPMHONKPNNQLJOJOMKHQPLLPNPOLOMLLNRQPKMMOPLJONNOMLPOLLPLQOOJMMNMMPMOKKMMOLPONMOLKKJNMOMNLNOMNNMLMNOLLMOQRRNMNLMNQJLLLONMNPNPKNGMMKNMLJONLMMMNMLMKORQPPMNLLMNSMNMHONMMOKJKONMLOONNKKPOLKNPNNMLJKPPPOMQLPNQPLMNLMLLNLLMKLKRLOMOKRLPOKLONJNJKLMKKLLNLONLOLLOMMMNLNMLKMINPORLOPMKMNOROOOIPPKNOMONJKMLMJNMLOMPLKLLOKPNLMNLMPQQOMMOONOKMOPNNNNPNLLKKLKNNIMLOOMMLOONMPJINOKNNNKNOMLOJJMKNLMJNLLLNMSNNLMMILNMMLMIOJMKPNNOLOLNMMJOQLPKMNLJOJMLNNOPLNPLNONLJOKMONMJQOJOQLJKPLQNKMNMPLQNMOLNKKOQNMOKOQSKKONONQLNRPOLLNNMMMOKLMLPPQOPKMPMOPNNROKOPPNMLMRMNNMMNMQMNNNLKOMNMNLMOORLROLLMIKOMPLMNMKNKNPMKLOQLMLNMMNLLNLOOKLLOMLLNMNKNPNMLPNIMQORNNQNMPJLNLOMLOOPMQKLJMNOOMMNNMPNOMNQOOJOLOQQOKLNLKNMLPMNLJLNMIPJIKMLLMMPPJJOLLSNPOPKNONPOLLMOMMJNLMMLMMLNQMNMONLLKJMOKOLKOMMOMQNLOOLMLLSQMOMNONMMNOOLMOOLNMNOOOONNMOIOOLMPLOKMQONNOMPNMOONLMOMPQRJSOOONNMLKOLNMMOKKLNRMOPLOOQNNPQOOPOLMNMMMHLMMOLMKLMNJMLMLPQLNJOPQMONOLOLMNMNMLOPNLNJNPKKNQJMMMQPLMQQNMOOMMNLPOMNJLNONLMJMMNNQMMQNQMPRPKMNOKNMLKLNLNPPLOLPMMPOKLMNQMNNNOLQKONNMOLPJMLLNLNNNLOPNNNMMQONMRKMKLLQRLMMMKMMOKJKNOMJMNKNMNNOKIONLPMQJKQPNOPQNNLKPLLMLKSIMNMPPMNNOLMMMOMMOKOOLPOPMQOLNLJPLNMMOPNPONMOMLOLOLJNPLONKNILMJQMQNJOLMNQONONJKOQOLOKMNOMNMQKMMOMLJOPROONJLKOPOOLMMNPLJNLLKLOLKLNNLLLLOLLPOOPPQQMMNPMMMKNNPNLNMOMLNLMMMRMLOLMNNOMKMSPKMNNLOONIKPMONLNHNPMLPONLOOOQMJLQLPOMSMLOKMMJPNNMOMLKLLJIOMMNQMQNNMPKNMPNQNMLOLSLMOLMKMMQIMMNNNMSLLLKNLLLMKQMMPPROOMLOMLNIPKLLOPNOOLKLNOQIJNININLLPLONJMNQNMLOQONKPMPKLPNOPMNPLNLJPOOMPLLJNOOOONMPKLMJOLMOOPMSOKMNINMNMQLPNMOQPONOLLKMILNOQMOLLPMONMMMQPPOMKKOMLLLOQNLKPORLOOMOMNMONMQMPNPQMNMOLMPNKNLLMLKMPOLKOMONPKILNNKLPOMMMRNMPLNPNRMKIPMLQIRMOILPMNKOMMKPORMMPMOMNLOLKLNNQOLNRKPOOLLLOMMNQNOIMNMLRMNOLLKMPLNNLMKKPOJLNMMJLOLONOPOMIOQQNOOPNKNLLNPLPNNLMMMLMMONKNJOJNKLLOOOOOLPNSMPQMKOMMNNNNONIMNNPMMMJRKPQNMRQORMLNMNNMLOONILPNOLJMMLOMOKPRLLMMLLQPMMPLNOMKMNLLKPOMNLMNNMRONMNMQKNONMMOIKLMLQJMMLIOLLMNMNKMKLNMNNMQJMNNOOOJMNIRNMLLPOMKOLQPKOKQMMMNJOMMLLMJQJPJOMMNOMPKONMNJLHMKPPMNNNLOSOOMONPNPOPNNMMNONPOLPNPLNJMOPOLNLLNKOOPNMNKJQLPLMMMLOMNLMOQNMPOMMMLPKMNQMPMNNOONOPMKLMLNOMNLMQNLLPLOMNMKPMMNMLPORMQKKPOLNOKQMQONNLOMPOPKRONJMIMLQPNOQOKJLNOPNPIMLOLPPQILLKMQOOPMLNMLOPNJNMKHKNNNLMLMLLOONLLLMOPNNONPOMOJKMMMLNRMKMLLQLOPKLLNNIMMPKKOLPOPONOMOONMPMLNJMPLLNPNKNMLPMONMLLROMLNMMMLLMOLNNMMORNMKNMLNMMNMRKINLKMMQMMLLNLONPPNMMNPPQNMNKIPKOMMMNMONLOPMNNLLLPKRPNLOQNNLNNNONNMLLLNNJNMLLKPNQNQNOLNOPQPPOMKOPORMMKNPRMOLONKKMMOLNNLNLLLNMOPLMOMORMPPLRKPLOOOMOQNMLLJLMMOPJQNMNOPJNMOQKMQNOQOONL