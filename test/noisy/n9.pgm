P5
256 64
255
HPFNIKLRMDHLIROPNMTBMH@LOQGBKRDLNQPSOLOIHLLKPTKKLNMMNPKLFSQGODOILOLKTRNPMYOQIWOOWPQVQQRXVPVRUSNKOOIMKMIPHNRMPRGGLERKKUENIFNRKLJRJPQIJKJRKFHNKNINNGKJGNUIHOPSKUQQOPSSOZKNUWQPNOSRNOLKKMPWRKUONDLIWRFDHJGJSPVXXZIGIEGQKMLNVMMYWQPZ_WZZX^b[?MBI8>IDDIKVRU^ZLNKMLQCMKHJCJJRDIN@KGJMFRIJEPEHMMNLHKJHMOHDMFHKJGSGLIGKMLNOAFRLSRLIELIJOLULPJONMTMUPUSOVSJMVTQTQJQNSQOUUJGOOMLFHKNIJJSINFRLEOJJMLOJKLNMIGOPNPUOJEMHRGJMGFJKLUKPJKMRVOKOPQQPPPSHOTTRSNYPOOKWQJOPI[QOIKMRRLILMJGDIXN\UNOTPKGQ?GIT[GKMNST]T\_[fPV_RKH@I=>CCGRRPW[\TKOLOFMODFQMDJJNJFPJLPELNFVOLFINHKJIIIGFNHIEDHEMJNKRAK@HPJKKMIRLIEJPRIJGKNKTQJMJQMOOMOWUSPNVOSKSPKNVTMPLNNMMKJPNNNVPKPHPMRJIJHCMKQKJIKLKMIOLNQLRKIMMOEFLLHOIGNGNQOJMQHQOXNNQUPHQROXLQSQRZMLXSNQTIQPISIJOOOJPNGOHSOPRXOQa_KIUBUZ]SPRQXXWd]c`adPY\_LJJQGNLHX\RN_X[SMOHQBLNOKHNHMHGGNKJPEKMLMPIOJOKKGKNIGQIIKARFIGJLMHQEMNQHLPLORJHFIMMPRKHQLLIKSQSVKKPMOTLPWYVNLLLLRRRRYNNZLQGMHLMIJKEIOMTOIEKNPOMBKMOIIJFGLSHENKKFMMDHQMNJQOJKPPPNRNJOHKNTOOLXSJQQQVOKOQNUKQSOMQRQPLIKPGKQNIGLMNFJLQ[[RXUXNVENXO\RGJO]XXYi]d^cVV_YGGALICDIPWOTLO\UIRBQHKOJLJHJKQGUKHMECJKGMHPBQHDHOKKIMFJCHN>LLPDDFHJJNFMIJPLNNKQHPRILMQKJFISOSMKOQPGTNWRKOIOLNMSNSNIRFKDHSTNNJOXRPLKOOKPGIBLJNMONIJLSMMQMSHJMPKSQFGLMTGOLMMHKHIONNYHMLNVTRIQVKPRQKPPSUQZHXXQNNMMLNVPLJFLFEQJGMOJRP?GJRP]ZXRONRMLNSVQVGRPG[UdhZb\THJGOMH@GLIOZVPZRKKJJNMMIFPLMLMMJLGMMMRKRLJHGNPSKQEOHIKHNJIIGSHGEOIKHEHINMHLIIFJLRLGLJOHQFKKPSLNKQIOOWSROTRNLQQMJIPIOOKMILHINKOLUPKGLMIQLJINRQJMFFSQNLFMIMRNILLDGIHMSEKFIPLJGLPMGPTLRHNWLTNXUTMTPTRPKMVXYRPMPPLMQRSPIUNODJIJJKONLIEMFUZZ[TS=QY\PTVVPQPGGP^_Xb\_UNHGG@JI?>NPTV[OUPOJSJIJGPKOJPFLJFJLNJDLKHCOKIJLEJIDKILNGKIHLNDOIQIINHEKTNKOJHODNHIMLEFKDQQKKMPPXXJNIMPOOQNMMNKQPNRKKIMNQPKSRMK?LOPGNMLJNIHMNSLMMJLQOUFLDIKNOELKIPOHILJKIGNINKKPGMLRQRMPOQPTZMUSVQSPPMOMNNPTOMFIYNPEMTLLHMMUODRMUFKMKPQURNMWSVSQADVbVZLMXPXe]d\QW\FGE@D6BCUWVNHQT]UKIS@PDLHJNJOHNHPDLJUPLJIKEFONJFNLHJLJLFHIEEKFLJKIMGNDHCLNMMLKGUEPJGMOELSLPPJLOPPDMSPKOLMOIKQOPGLLKLLKIMGINMRKQKKNJRIICQJSEENORPQHMILKJKMJMQHGOMJGOOJJNIHMNQRILPRJMNRKUGRKKSMSQRNOLPPPPVXPNOQCLUPOJOPLMJNKPNNPCJMIHLVVG^XXUVSLPIYXTURFOJ_c^_QMSRF?9?AA;@ULMVVNQ\HLLPPPHIGDHJQFQGDMLJMMLPKMPCLNPHJLQHHKKJHLFXDMKKDO@GSLQJKNKOKPGLRLDELLPLOHKNKKQRNPKKOTKEHHQNLQINMOOHMGGKMIMLHOIFGGNLLPNPKGHGIIHMLMKPNHHNJKNJIIJMNMFHNPOLMGJHNMJRTPVNOQNNPQJTQMPVRUSPRQOMPSNPRQIUMRSTLHOQLFFIKPLQNMHQUPOIDPSDWON=45:GDNIKEOTOIOZOMU]^IGDGJQJMY^WXKHUNNQEKMJOJKKJKGKJJNFGPDNLMMDNHLJGLLNOHGMEIOMSIKONNJGIJQHQNMOIPNKBMJKOLQNOITKKOLKLNTVOBKHLVLKPCWKIFOGBLNQJOKMMNGOQNLQOOJQPNURKROSMJFONMNDDMKMKRJCHGKOOQLMMJNNLFHOIJIMQSQJYRVNPKKIRPROROPLOTRTRNUNNIEKNOJQPNLJNMIGNHN\QK=FIPGLQA7:HCEDDKHQORASQMVYYVJLMLQTT[^\\`OJTPJLIJJSGLLPBLJNNIIIQMLIFPPMNDCIKMLFFHKDGFKIRMACFKLOPJRLQOMCFEHKSIKNGHQJKMKLPOPJNRRPWQENLIRRNJQLGLIIJMKIOIOLJHNRKNEINJQJPLNMNMHLQKLRMSJPKFIJKLTWQJLMMFMVOIOPJQJMMMQQROTNPTPTMTTRLLMSUVHOPMQMOSURIHVGTRPMSMPMJF:BJONKRSMPPMPPAB<=24@BBHKFUKIKF@UVZVRKFIEMLO]^]\NNJJMPIUGCKNLBKOHKIOMNMJIVJOFSJDLNHJJOHKEALJKOHHEDLGBIMXLJGFKBJGKLLJLNHKJNMFHRVVPOQLOJRFMHLMPEHJELLJJERKLLFPJCNQILMSRRPJRMQWPMRKGVPKMTGNPNKFIMBOENGMMDILNMIOOMMLMLNPJRYNPURSKUPPTTRUVINMQWLPQMPMKQPIGFLINSRPLJKI=CMGOX\VKJGAIRABC686DFEGEDRKNF?D]YTROMMTSMQSZVZaNHHORFOSQIOKRGINFOOPNGGLLOJRPDHHNNFSFEFBPQEHGJIEOJELMPSOLJGGINKKROGUOFHHSKLQMIPKONNJHJIMMSNMTHSCLHGJLKNHIFJIJHPJENJDJILPJTTLLOOOGQRFPULGMKHLNGMPGKPQLFETQJNLHPQKRLHSPOHLKGJWMKLLOSQMQQJMNLJPTRNLISGOMGMIJJLRQOQILDEFPPaWG>JJJXKRI839E;GBNPFSK@JIRSIOIOHWYRWNT<LPLSHRPPKMQIHJIMMNHLKINJEOQNGBJJFOQPJPNORGAKLIHF@NOKFGAHMODMKIKHMKIIEJEKMNQTKQLRLKVMRQMCOLKLKJHLHCECMHIN<NHHJIHNIJLKGGFHQORHOJLVMLUPNIMMRBJNGOVLPKHWOIQGIPHJMJEFNSNOHPIPMPPQQWLOMQPXUNNKRLPUTTJNMLNPGPHEIKGLHGHPFOFEOQZ[^TNAMFSRWT3<8?A>AITVKJBHFHYUKINKMQYVSQJJBBDGSJBPFLKKRNKFJOMHKJIGOGNLKJGNKFIEOOGMIBEIKIKEGGKGHBEKMKMJKNJIGIPIIJHJLMINLQKAOIHIHIOKIRRJPJNGJGGDKNGNLDJFIJFQKJOJDHNMUNHOWTJSWTLHORLKLLPMOKOKKLJJLMJFJKKLGNLPGJURGNSSJJOOUJIQNLISQPNSPMPJPILSMRMVEOKPGMMJQMRJNKHHRIMWZXNFNPJ[NMJG<EDF=DFTXUJFHMNRPVKNGLZW^PIKQSGHLKITJIPPLEUHEKQMNHHJHGIMLKSSKFECDLNEACDLKMHOLMMKGHFOHIGCQNIIJLSUKHPMIPLMLFPQKGOPFGLKCGKNIIGHGPDINENIGDNMAKCMMIMMJOPNJSPSOPLROSJUPHPURRQOANIEIKGLQKLPJMOOLRNLLHOOMOGKUQMMOMOMOSVIONMTNQOLJLMIPIJPMOIIOINLFMPHKPOOTHN[]TLPEIR[RRB=DHIGD?OR[XBFRSOJSOOGCJR[`QGKPTINQJNLPKDLONDFLJJIFMOFFOKJXNJHNHLCKKIIJJEGFGEJJLENNFFJJKLNHOFMIRGKQJLKEOPNHGHHHCNIINIOMIJMKMDNIJNKNEJKGJKHBLOFKNKGMROLJNHJTPOOKQIMQQGMSTOQFLKLGKJLJMFGTPQPKOKKKMMSXRKOGQLMVLJKPHNNMRLLGRJIUJSMOOSMKQQIVIMKHIORKWV\YUJDOK=;17ONTG><LOTPGDCDHDEOHGFDD744-7LEPAJLLMFJMPTLNLCOQNROGLLIMHNPFNEHDMPIJQOHRLKHJKBPFCNEHKBDIGI<OJJ??MG?LGBKGLHTGMHHJJJHLTHDKTFIIPIJJJNHPPFDDGJNIDPGJLLJJMFJORTSLLRQKPTQZPSVUQQPKLOLGKMLMJKINMKKEHKPKRGNJMMFMNPNHNJOQHNMRSMQTONIJTLNOOQENMSJSJPIJJQKFMKJROX\\YFIKI??68MJJLH@EEKJB@F?MGOTOQ99@>3484ACI@BPKIMDNNKHJNLIEGLQJSIMKKHNFLLFOJNMDIEKLKJJMFGJGGHHINPMJIOJJFKGFJHKIKFPMEPLPMRMHVLNJMMNOL<MIANKBKKHCAHPDCKPGDMGNGQOMMTKNLIFQGSQIQMLOOQLSLGLQGHMQJMGTPLELNPPDLIMGMNNNPOKJHLOJOQMJNJFPLRKPQMNLIITMPPMQLOKGLMEQHJPPDJSJSa`[MRITVG4-8DHF<CEEKL:C;EBLAKIQU9<98578>MQPI>FCLMGBKOPSLNRNKCLRQJCNLOKOGSKKPKLDMALKKAKJGPDKALEHMFQKKGMIJPG@GRGELHIIAJDNONKQOOAOJORHBNCVIOGIBKPJIHAG?EELFGKJLKOGKHQGQETLQKOSORIMTSOTSEPKTLPNQOOPJMBPKIIJNMQKPUJNHQPQONFFNGMMRMOKHOIGFKLLKHNPKUIFRYKFULHPTQKIKJP<OaaUS[NSI@805>BLB?EKCEI?HVDB@NGKN<<7918;@CIPOFHOMNNMONNRHHNOOLLMRQQKLKEQROIIEENNJKQIDKLLNHFKCELPJTHJINGMHOJIIHHHAJQJQLLKILNHIPLEILMING@JLGKDGDMLHKAGHIJLFMLKRD<QHHJQOOMINNQT[WTNHNWMVRQFOPNKGMMLLH@KHJLLHLPMNMKFMQNJIJOHNOMGRMGONORJNOMLIMLMNOKPFPQMDFJPKNOPDKEMJ^XKPMOLHCJ=<==CBLMEJMLMLJCD>ELHFA7<8**:8EDHCSQXZIJRKI?JNPDGMLQHLMKNBHJEEOHDHHMCLEEGKFNKKKKEIKMKKLNPEKFLLEGHMKBKMENJIRGKOIHELGJHEJSNLCMKLQMNQGFIFHHCDDELF?JHBD@LKRMKPNLQQSILLTONRIPNJMFTLLMENDNGHTLJMOJHMQPKIPIPULRMTRRMLNJJHKKSIHOIIKSIJLQEHMNOUGPOKSHMLJGHMTONJWQSTUJINCB8>ICDKKNKGKRKEI@I;KPID<H=:-7:A;;?HUPSRGONDMJMVPDCJLFNJUOFHLOJIFMGIOGJKINQKJKMOCJCEIPDFKHMGHIBFJMHKJLQJGTGMLLNONJIMIOMNLHMKKCPKMMNMMQLCIDLLBEMDPFHMGGHEKFFNKLJUKMSPNOPPRIMMMEFFPKIMJJORLMILPOSMOJMJNSPJLKTKKONMMWGPMLGMKLJMNLLOLHQDLLKSRMQIONOPJOJHNLMR_`XVMOTPD8HB?DA?SFDMIIIPUPJ=ILFH46:>3296EJBKGIWWFINNPOMJLFJEMNITOHMOGFGFENUHOMHQFNGLMCPHHFGILKEKOOLOIGEFLDDQKGFLNQJHIJMGHKKPJLLGHCLGLBGJKNHLHHJKHNNKIEGHCDFLMQHLBOKHDOLPRMOUHROMRNVRQMQKLPLIEMLJPOLFOJQLKJISIQORLNNEOHSUQLGMRGNNIMPJDMQGJFGMJFKPFQNOMEIHJHQNNOIQ[RXPDSZP@>CSKBEFGCINQQPCIL??IIMI:>?N316AMSODMFRXKIFHLIKLREFFEKKOJHJHRFGCSRFHKJKMGNJGKJHLOG@EQCINJLLEFJHRJLOPGLKKGPMGLKEKJGLDBPKPLGKSIJOFEJGHNJPJIFBJ?PLMKAHKFCOGFNOIQPQNSKKKNRMKLQTNJLLTKJLMBHPJOJLONQOSNOLNNKNHQUVPROQLQLGOONQLQFKNLDKQOJOLJKHHJLLLNJHJEISLOTRQNRRSDFIPEJVQPYXTIOaSHXWTREMJTUMOaU[[FNRFGNEIFJAOGLMQIMQHTMKMONGLJGDLIHNLDRJELIMLHLRLHLLDCMKKIHGH=O;GCKHCIHNIENDHLPHLPNGELQFPLMHOGJHKENMMIIFKIEPOHHGHKBEDLJKNGGLKGHOMKOVQONJMOSMQPQMNPJPMIMOKIJKOKKHHGIMHLEVFIQRSOJOSPNTQKPOKCMKJLONNLQOOMFPOKKIMJJIKENNHJGLEOPHSPVQMIJ>CCFPP[RMLGNTJWYTYOJJS[ULT_Ybl[VRKEFPDGHDENJGIMNOMJMKFHNJIJMFJMNCPINDNLKHUHHEKEIHDIPIFDGIJJJHDCOMJDGFMMKLPKMLLMGLMMOPSIPLLNEERHKLNUMOPNNLNJDHLKDHCMLJJHIPKQNEHKXKMOPMMRNTRRIQKJVROKHMHULMIUHPIFMKKLNIGPNOHHRFWLRLIHLJDHKLJGMLKJMHNIRMHELLOKELGORQQRLMPPQHMOTYRFH>C>AINRTUVKPUQaW]^NLORLRNT`[\Y\]RV^NTNCG;JLHKKNLPVKKPKKLLKJGILRNIGNGGOGJJFOGMMEILMGJQPLKIHKKHHJNIMAGPFGJLGHGOMKJJJKINGJFJNLMODO=JEMKJKFFNFFFGIDNHKIHOIIKKJFLHILLLGJJNOJQROOHQLMIRHFGNNLOTKGJTIFLOPNNMMKHQNRNRRLPKLRMPIDKEJHPHFK@GIHPIGLMEIOMPIJLQKILPILQLNLSWNIHG=>AKKb\STSJWOXV]WPJUQUOIGc\VYZXZWQUPSIF=KUQJROLKKIMQJDMFJMJKBPEJHPMIJHGGJLKJGBEQNMEGLONQKFGNIGLJKLKFDTGSLSIPIOHPGNNFHHLJKMJQNNIMJMIINIQKJFLHEAJICFICFIFKLIIJOIMKNNUKNMKOHPPSNMIOLFQFTIKFMLPNINJSQMJKKHOQNQOQRJHMORGMHILCDMAMGLFKMGOJIKLQFKKQENLOQJLKUDIKMLHMAECIFQSGEQOJF_fdaWTWQQP[SWRTNVTQ`_SWSMDF?FKDDOMJKNPGSJHMMLGHIHGQTHRKLLGFNMDJHIJKRFINKDKFMMNEHLGLLJLJNOENJGPKDHCJJHHLNESOKLHHEPJMINPKJMMNMLMFGIFKHRJNCEADKHIIDKKIOKHJHJMQJLNOPQKQPNOPOLLQIOMKNMMHMILJRKKIMOQMQWLRVILQPSRJNLM>NILJBILLKFHLLGJHHGICFHEFOKLJKMRQJPLKLJG>KR[GVRUBN^U^aRTWTWWaUVMMO`WQLaSPO;7?BCG6;PNEOSNMOLIJEITLQNDNETMNRFJ?LHCMIOHGNGMJCFLOLGLFPUIIQMHKHMNAHDKHIOIMRBQKKPIOLLFHENHIMNDJJHMFIIHGHGJHPHFLHHJQCKJLHKKEGIIONKSMQGHOPQVJOKCKJUIRTKNHGKMGKLNRJOJMQLNNRRKMFLSVLPPINOOLAKNDFFIHBJLEKIHFJGOLJPOKHIPOHMHKTCAPGFMICINSSWQQNZ\bdSSSSTRMQSXOXWSLLRWacAD<DC6E@EKKKLHRRERMIIMQENIDLCMLFIRDBOGCILJJKKHMKIKLEGHPLMQIQKLDIHMOLGBHPPKIKKJHDNIKSBMHKNJSLIMLLNCIFRPMKHHIEOHDGJNJJEENGMMMGLJLGKEMIPSRJKRQYRILMIPSMSFEMKIIQIMRMLTJNGTLQSMMHGQOSLLDKJPKBMDLLPHJIJLL@HEGHIOHNLMLLJILOPELLKKOHSGFJKRTOCJOGTY[XPKSTTRSK\aVPKPRSU_`bIDBBBCCBIKNQIUGGLJLPILQEYBSFHIKLQFLRLGGIPIHNLFEFIHLQKJFKJQDKKLILFKLJFDONLLKEIAIIIDIHQNIDPKLLFLKG@NIHJ?OOJGHEDGJPOFJLDPGHHLTHLKRNRSNPLCNLNUNPMNMPMNKOKTRIIINMOJNLESMMVLHLKLNUSOHSLNLHIKJNOJGOOBGM@NLMGKHOKJNKNJJHKJIJLLBM9?HJMRRBKINNBNGLBFJLB>@7RTUUd_egUWYNKWaXVPTX[SONNNGNHSRMMLHLGMNLDFOHLNGLFQMKNIQMFILIDLKFILIDFIJHIIQLJNHSMJJOJDFPHLEPINPJNLLOIIHKKJHCNLKGOSFGINKFEFNIINCKIGOMPFGOEFGFEGQFJKOOBKRPXJHLLKLKGMJHKMPNOMSGNNNIMJNNQUOOKCLBOKLHNORFNMHEJ<>CMKHHFGHOIFCMJLNHLCMNEIJPIMSOCFNPLHGHJGVKCFBC?HNEDD=ESOVSe_dj[X[YSSKT\TW\RUTNQKPKSSLKJQIKHCGJNHLHFOKTEMGPPKOFFEMJHLLQKGJFICJLKILFNMIFKIPE=IILHEGKLLNNKILAKLLMF>HOOJ>JHJJLFRJGF?KCGLJFPGFJFLICLHGGJPPKGMLHKJNJIPLNNQMJROKNMHOPIOEOSIPOLJMKOSNTUOQPOKPLGHKIGGKPIGBHIGDJEHJJGJHOENIKLPJGILDIKNRKA=9CMUSERMOF:>?FFOGO;C=CLS\Ubd[^YY`ZU][^db\S[VVQLHGRJHOLIKPHNFMKNQENKKPPLHBGMGIMOLDNJEHPCGEIKOHELGJOEPSFFIQILHCLNMMFJNPFGMJKPJKKJNFUIKGQFDIKNPEKIPGLEGDFJGBHDJGHISMLEGNLMLJNKNPPQHRNNPULNULLJNDUGELHHJOVQFLMROMTQXLMPMNEILGINJHHFLJJMMLIK?KE@FKDJJAQGIOKERMKSGGI??C=NSKJDPJL;:CCHGDO?GCHVWYWefcgZW_Zb`[[a`W]YS[SGNIDLLLNOOILHIUNKKQQR?IRJOLIPLEPBDINJKLIOGJBIIFTELRLNOKQHKGLKIOMOJHLLLQFKVLKOHISCEOHNKDOFHIJTHEMHBOGMLIAORDIGFBHEGFKU?BNMSKHGMKFQEOMHMQSPNMOMNMJPPTLGIDINPTTQPMLRMPIOPRKJNGOPOOMIGJIKDIHLJ@JDCGFHFFNNEHGPJKNKLMLLTGPKLIGOTLVKCQJIJLRJH<H[`^^ad^WXa`Z\`U[RPY^_bTWJLNPNKUORKIIKHOIJORKPJPHHGKRHLKGFMGGGPOHMHFLDLJJIHEFEHIKHOHKFRQJEJKNFILKCPKHMFLJLIICJFTNJBOGJMLJDKKMOGMEDMLKNJQGPJHILHAFGGKLKIIDMHJJRTOEIUNOKJGQQNGMQSIKONJNISTQKGMJSHQFJMFMIQCMPNNECGAHHECGCC>INMGMIHOIWPOKGKLLGLJPJBKCGOJTJGKQNI@GPOIC[b_Yfa^a\cWWR\Y[^b`\f]^MPKIQILMKLLFPMLMOGIKBINJPLLKGIIKFP@QIGFNGM@JFMHHGSJHEKMOFJOLMIHKCHMK@JMKKMJQLPHMIKSNNDKKMPPJOLLNDMPKMHQEHQOHKEPGJFLBJFFCKKMILMLUIQDKPLPKPOJPPKJXCPLMDQMENQJOMAKLSRMWLMKOFIGOLLIKPLJCLLDGFFDLLBBEG@HNLNJJKMNLFEONJNJJ@GCGQFAEOJKLLQHQPHPFN\We^TWXRbaXbbaR]UQQ[\eZSGIILUJNOMHEJDHIREHHHKQJMIKPJQPFHMNLCPFRBJSHNPLHGHHOGJRNMNDNGJJELGJKKQINXILJLLMJHGIHLGNJLKOIHGNJIIICNNJHLJGJGKEIHGFICDFFQCLGHKKLNFNOKFPPJKSPPPKNOTNVGNSPJNQUMCNNPMQWKIJSQUNKMRDPNKFGLKLGNDFEKLL>DLLIJFJIJKMOGTHQKBDDGJMFH:CGLGPPPLMCEBCOGUW\^VPUWibWXW]STQUK]`e_RILFEOLJOJHKHKRONHLJMTMHGIFMILHJONMFEGLLCGIJOCFEAFGMEIJKCKGPMFSNFINQNM?NIGQJIONJQMKNGKPLBNKOIMJGNMGDEJM@HHIHJHFDOHGEHFNHJHJLGHMFROJOLOLIMIMRQMGSIMFJNLNMNRNSVJOPQUQJQOMMSGKQNRPHEKHGMHFILMOJKHGGFOGNODKKFHKBKKNLM\JFFJPMNVIWXibRVH?RJ?978_\SUKPVWLRIQC?EKNWSad_UXIJRPSOKMHFMCNKKGPOIPDKFILPKMIKJNGOGKKFQCJKDHFMMIOHGKKFMGFFBGPHHKANMHJRHPNKNKQFHIMHJEKHPLQGKOEJMSIDEMHRJE@DDJFJGOFIJHFGOEGIGFIJLNGOMIGLOHINFIDPNHRMLIIMJNHOROTTMPPEOCNKQKLNOLLMNTJQOOCIKQ?IDIEMKJHILLSILQGMSJEPOFPPNPEKJNVNNVneUXPELI<;@@JUXXFIY]XSLM@A?FST[YaZ^OLPKJMQGNOIINJHQMPNENJNPGOFHKGJKBHKDOGLBHCNCLMJGKJSJNMKMOGORAMALRNGPGIJUIMGEGOMPIJNKIRHJNGDGMMNNICFNHIRGIJKILHNGKEBHGHIOMLDNLKJHEJMIIENJNLKOTQKLMSKIQGMSFQJOINGVXHSONKLESLMOSOINLKHVLOGINLJFMKOGIIHTRGGKHOIKLKHRHWQOZQSODYZ]YZfl[RM@E8<4=\b[]VPSYOQQN@QC@STWQ]WYVRLIPPLCDCIRGKDKDKHIMLGIMLLMIJFKOKOHNFFRKHLHOHOHMJOFFGNNRHICKLKEMEKPIJLMKKNOPINNPDKRHJNLSNLJJENNKOCLIINKLGKRFGMNFOELJKJMFFLDKIKLIHHLPGGKSKOLLQJLLKNOQRUQFRMSRXHSOVPMQNOKNPJKHIIHNEKBMFNPNNKGHPABJKKHGKOHGLMEOMHMGMTMPNUOJLUS_c[lXJKK?=:?6\\TUYMQPLUIJII=IYXXSP_ZVMONJGHRMMHKNO@RGIQGKLJNKGEJFMMNJFLLMHKORQMCMKKOLQTJNNILPHGMGEFEFJLUKMJKCLFCGGLFOEKPKQRFKKJNJSELLCJRWKNGNJIGGJGKHMFCEF?IOJECQLDJJJSOOELNNJMIMIJPNMOOQJGTTQJRIKKHRNNHFLJKFKHMKLSLGKGQSILHIHKGKNJFIJOGCJGJPHQIERMIPNSJJMTTYLTIUZQ^\DF=;7;;8RbWUPLfgURSQOZGMTY]MOMRQJPMLLNMHJNOHIILNMEPJOHHGGSVJJJLIGJNGIKINHMHMAMGFHKFGMLLLBMDJOEIMJJSIFKHMKMNJOCTMECOHKKLEPMKRNLRIOLMMDEMKKJNHNKCHDJBMGGJELGBHBJMKNLILJEDJOJKMIIOTJOSMRPKNKGWJIPNNPINOSLITNKIKRLGNPKIQHNNGIFNRLJJQMHOLEFNNQEPFSMGOPTKJIKKUXPUG]R^KEDHB??;BdgbXMPc^EHRILWPSRWYYLNWRIKEQFMJPNONLJTIIPJMHLIEDHGIIIKMLJDQBL@DGJIMBJLLJLDPBHOGJJQNKMGLPJHMOLPKJHSKLNIMNHHKLFUTTQRMKQLMIQNNKFJJKGCHKIGGKGNHENFKIOIIEIFMIKHOHHGHNICJSXPKKNIPHKOONGKJKNMPONQMQIMHQNJMORSOKKFNIKOHHMBNPOJHIJILIHJLFVOKPNOJMNJEIXUQTYTXWVXOSQLCE;9CE[a^[OLZ]]PYXHPLQPY]^KJRXLJJLOPFNYOHIMHJNWOOJJKMKOMNIIIGKMKJKOIEPLFGKLKMIHJMJLQOMGIFMIQQERNHYHBKOMLPOQNDGJFPIMPNLQJQINNNKNKOPFKPMGGKHFKFCHIMNFHENIMDONLJJPJLFKHNHOOTKLKLKLRKVMPFQPOQNLNMMJJQQPQPOJBGJKNNMQJLQJNMJLHHONFEILDLFILLPIIHDNQJOKIFM_Y\SSSQZJBYQS?HJ7C@7Sba]PR\bTTZVCHRSJOadQPMPJKJIHFCNDOOEQILIONFCIFKGLHHLQKPLHJLJGEIIH@NKMGJOIBFOHAQSKRJINHMPQFKAPPHMUURROKJPJNLIFNRKHORKPNWLRHMTKLILEDKKRENJFGHHGGDRGHHHLIDCJJHFQMGNDJRGNJMLNKFSTITNNRQTTKNPOOKJKLISLGNLPILNIGDKIBFFFKPINIJBJKINLHHIMEJGKBGOGFK[OULQUVSQ[[^YRIC<;>IJYT[_\ZHHFA?B@?A?DPVUJOOSJRNCLSKHKKIFLKIPFOJKLHGGIJPLEIGLKHHGMMKOGGKFJLMSNOFMNQJKLKDLHJOKNJDOMHSJLLLARLFMFSWTNLODKJMLLORPRIKSOEOCJFEIGHJK@KDNGKABGNLJNBPISIJKIMQKRFOTPNGONJLLILNWMKGGOQFTPMRVJMPKNIQRRLOLKGSQPOQJJMRJGKSFGEFELOLLJGRQJINGPFSQORWYZ[KQVUXXQFHD<CPPQU]_U\LK<BB;>C>E>HMMRQTUPJKMLFFKMFEJFOPFKJQQMSGOIQIPHKFGWTKLJHQLCDJLKL@IIIJFELKHIKHMKLNDLPHSMNJLKFLLINEHKNHQLRLKPLLGQMNRSQMNHKPPIHOEJTQHINJCEGNJMIMDNFKOQLMIPJPIJLOIQKJTQKLNIGJKLJNNPOGQHMQNPMPMQPLRNOMPNMNOQKOHINFKLKMLODKHKJMRGNKOOPMJTXKQWY``]QRRZQc^@F95GNBF[XUXUTRGAGCIIIJEGEEKDITQHNFMIFGKDJSKNNIJFDOLIIJNJFNIGIINJMMFLJLIPPEIHCLJLFHJPFINIHGIWRONOMSHJPIOFLMJOJNNKJNQHNKRNMRKKMLOMLLJKTIKNHHDKHKLKJJGEINEOKIJLILNGLKIKPFFLGSPPPTNPJNOPHINQLONTIMNRHRSJMRMSKMPIHNVMMNGLRFOLOJRJFLJNONHNJKKISMNNNEM]PMQQ[c\QQEQWJ^cCD8BHKIAUYTVQTVP=>G>JCHDLGKJFBCMGORENIJELMMKPMPMHMKMKDJKIGRKLJQLMLMIOPLNMONHFIGHHMINIHLCORMPNMLEOJNJTIJL?NKKRGHRJKNSLIRPPLMLKOKOSLNLSOMLMKNTJIMLJKFIFNJHHJFFPHGSOJOPNPLHPHRQQLNMQKRGPGLQVGORFLOMIMGTNMMOKALMNJLMQPRJINIPHILHSRNJNLLOSNJOPLQLLJFXRUTP\`_^\ZRYV^bYPRUKMEFCQ]Za[[a\F8@<GCFNKPUWONKNUJOKLLPMBMIPGROHHJLPGGNHLHOHOFKMJECCQKJKJIGLKIJJLGGLPIMMONIOHMELVJJQGOJKJQGPNUQOJPJQJQMLRRQMOQPKOUMEHIPSIILHKKBHFILHDIEMDLHGQEKFFGFHQSLJCMRPMHJHIIDMINNIJMMNLRKMJKJMOPNSJIYSRJQQQQQPJQOQJNMHOQLGLHJIOLMNHNKQNKIGT]MQSQWXYS]Z[\bbLOMNNDNCZRYaW_dgH6B@BKKIWFMQQSZSFTIKNKQQEIKSSIQNNFPJIPMMJMIOKFJOLQPJHIBNJLTOKOPLJHMJKHOLGHGOOJIFSNEOOLLFSHQHFROJNPPLOSUPJNWSRONOOUUPLQHSNIIHIHLIEGRLQIGGCQJFDDIHJHKFQNICLPNQNOJLHOJPQPL@MKSMHKIMULKRQSPHLMISMLPRQVLKGRINPTQNOFHOHNQIMIKKGSKOLHJK^RX^Y[`^REN\W]bZDBHOQNEI\[[ZkZ\eD>93RVNOLQQETV`XRPKKMNJQMHMPJLKSRPLMOHOMLNFNNLJOJVQDIOJLOPHFJIGHRIKSFJKDKPSLKQMJMJJJLTPQJLOKTNMLNOUJLVQWUXQTONNMQUMQGPLOJOJMPJKSUJKKIJDQSHKPHJDJLKNMQMGMGELHLOPRHPNMUKOJKOGGKKQSRLJGHHWJSNTMUTKRJQNQMRPFQINMJOMMOOJNNNNGLJLMJNOMQPST^UX`^PKJW][]DMKNMMHGWYQX^a\T>?8<PSWRCKJNSWTVEOTOHLMJLRRCJPLNGMKNKLITMMKQMRHPLJMKIHNJGOKOILQDOJJJLNJHOGKHOPLHJLOOLOOLPIIHZLMWGSNPOROLOXSRSSRNLNLQOKJNVOPMKGSLKIMJEMJMKNLJJMJKOOSMHMNLKQFTIQJLHFHINJEQIOOJGHOKPPGGIMSMJMQNXTDNTSMIHSOVWTOPFIOLILQRNQQLLHKIPDLLKUNWQOHMGFGCFGCEIHMRTYJM[_`ZTROXMLG@?GB:6>7<>EF=KKMHJIJFJUNKGOKNKMKIOJEMMIJIMJOJIQKKHNJDIKMHLMOJLGQSJMFMKKIITLMNMJKKHMKKNPNRUNGLLGM[PORNQVUTOPQSINOPKKLIKNPTSRRIKONNOJKHLKGNOEHSJQQMHLLPLLRHKLMHMKLOMHJLPKGMMFLNLLPQMWMNQMHGPTTTMKPRNTZRHYJMQNNORMPOLTNGVKPPGOKH^SQSOLEHOMEDPBJIMNSLJKNSRaO_[ZQRKEF?EGB=9691?CB>JJNGKOEKQNHJMFTFKHHKIHIOOONRJHOGMGIMOIMHPMH?MJMEQIKGRFQMCJEHMIKMULOJHLNFLNSKMTLPQUUTPTLXZNZHTQSMQRPRTQNOSLJPKFPIQEIOINGKMDMLFJELMIKHKJMRQRUAIMJDQKNLINOKOLIKJNQKRJWXONLMQVNQULPMHQRSVSVVMOQKNNOQLIJIMKQHOEKDMLNNV^]UIMTQQPF@NGHHC>OKIJCE^[NXZW_\RYGGCKIE=79<@D;=DIFHQNIQHLIJNQFMOIGPDPRFLGTGHNSNNMLJEKGNCJKPQLJMFLLTEFONNNIHDOPNILJKPFMUJMERPPQOLONQS]RQRTNISQPUTQOQNDHPJCLNOKFTPMHJNKHIKPLLIPSHHMPGMJKJQKNKPKNLLOTPHGNLPGPOKPJJPMPPUOMNOSFYQRMMOQTOOOTYLIRIHOHQOJRKGQMRMVFEKLMFVTXUMMWORM@IELDDNJVPNHM>a^LRP^YRRL?@>FIH=8<D@=>>NNMSGBOSJPSRLNIIGLHHOTNIIFROKKKLOFHJKLKFLEBLMKJKGDGPQPEKMIIOMIOMOIIKWMOOPBMOORSPVQSPONQOWVUOQPZQRRNSSJOPITMLQNPKOJPNJQKIPLQHQKINBIMKJLNMMOMFGOJHQRONOJDJINHOFMNEOIHMQKTQPROUOPVOSOUMPNXSKOROPPKSNLPLQQJJNMPLOIMOSHQMhXS[MGONHBJAWQ_XSMMKTOPOQ\\\B:BD<GAB>4>F=7(8AMGJHEMJKHBMKKOLCMGEDOMMNLIPMCJINHHHKECJOIXJHLHGIFKTJIIHIELBNFDKBNMNMLOTOILPZQWKPLQNXSNVLPMQMLQOFRMMOJCQGKQVUMWOLNLNMQGJOIPJGSLEKHEQETNIOJQHMFOOIHMGGNADFQKGHMPSDQFJQNVPLOOQRWOPQHLNRMORUQKKJLPK[MLUXJJLPMSKMGIQPGRLVOSUQNPO2BOM[RVYPRLTQYNVW^ZR@CCB?A>;02A>;:.>ENPJQNLRHKKKNNMOKQPMLOSMKMFEDOQKJMLILIOEKMHGISHJFJPIQEMKNOJHIGFLIJHFKPHRJRMNNPOPRWMHRLRUUPMNNLTNPTTMRNMRKP@NOKNJIQNNNMNKKPPIFGLOJGHOMNPMOKPGJKSJNPEJFHQBNKFLFIHLKPLONQTPQNQLOWWLJYTPSRTSOOPKVRQNNOSKLHKIKLLKMUHONKI@Y`QKJEKM?GEQ[UTSTPIE\QSV^bX_H87=>>=5=B<42=4<JHLPNNSGLJNLFOFJLRPJDONKEOMQAIPJOIEMKMFOGOILFNDLLHPLNMDGMIFDMDLONMROFHPNHPQGCKTSLOKLQVPQOSSULIOJPQKOKQQVIIOLLNMKMPTROPPKIJPHJNLNNFHPPQMLPSGQDQMIHOJNNOOFIJIQMEPNLNHNNNSNNLXMPLTMVXTPNNKOLS[UJSNROQKUNMFOQONMLFQLIIEJ\^WIFLHC9C>G]^MKMFKI[Q^Z`\]YB@B?5=9;=C;3<?<=KLKHLJMJ