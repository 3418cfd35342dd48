P5
256 64
255
IIHSLFFOPGLPQFJGNIMKQLJMKGJFCLJKGOPHKMPPJJLLLRLLOGHHKPPJOPGELNQQJMNKGHMQdb_cZL\U^a]b_da[PHJP?KFEIGFHHNQHKHG@OR]SIG?H7?FEANONIPJMOTKJMNJRGDJKVWHHDEGFOOJQS\_]SPKZ\fjb\a\[FGOMOHGGT[VVc[`YTLMRTSBLLOMNONLSQJJQVORSNOOLSMPMHQNOPSKWUOOOOTMOQKNKTKQRFLGUDPDJNKQJKKODEQNMKKHPMEIELKNKDIPIBEKMKEJLMMPFFFMIGEGJFQKQOJISJLMHLLPHNIKHIJSMFSGRKFJNc_acLRW_^\cod`]bRJLKHCLIPLJHBFDMIONLWS[RFA=@E>47PIOHAKHQLOMJPKMILRPHY_SKIA8HIQTRTYidVYZQ^b`bWVaYI>GIDHF<ORR[\```WMJOKORJKKLOOLPNORJMJEKFGLNQAQKQFSPTQNMMUSNNULOIOFKONHGKMDMHHKOEILENOHMRMLNJKRMRJQLELMMINKKBINLMTLOHGGOTIPIFIJOHDJEOJ?DIEOIHLOLHGKNBLJPJBSOLLMPOckabPM[UV^a]]f\^SNMSBDGNKGPBBCAHGIOPSUTNIHC?DAB8G@HLGJLEGRLNMGLKWOKRYUNPEIAIIHIW_YdhZ_^W\X]V_[[WG?=@JOSCW[PRMU^YSTNTRIGNKMOFRDRQIMJLOMLLQTMRIROOJOPINSSRNRM\KKOLSFGNQLMIMKLTJOTNONOKILNGELNIUPMMITGMELLOJJLMILLIJHLUICDIKHLNOF?HKKTNFIPHFLPEJQKEIJJJDLKLJSOJHMOLfgc]OOZQQ^\^[f_UPLVLBFCI;IFFALB:EALJSSTKBF9@A7@=MNIRHENQIKGLGKJLNLRR_ZWM8ABCHHLU\XZXYXV^WNh_Y_[YG:?CHOJP]WUVPVWbHNGKGLDRLRMRSGNPHIMNQPKLRNRTKNNKRMNJNSSFOPVGRKNIIIPDINHUMFJMIONKINKRMMJKMMHQJIMILRJMKJMOGHJICJKHDNFIPKEIIIHEFNIKPDNGJGHSLMGDIHIJFJLKJHOKNLIIFEPQ\`cYTWOXSRUPXbf`FLNPG@BBGR[QQPDBDMHKRKZUICOM@=@?DMMLMILGGFJQDEPHLLNMIGJD<=>F7?6BOVMYVVX]_]caENNO<@C=AIAJTWPPKNKWQNJJGUOIUJLOMOIMPNPPQFKSPNVNOTPJHNJOOWDLNMMJRKQNMMOEMKOSRDJAFGFJNPRNDFGMQKRFSILIHINNOQLMIJHJKAHMIHJHHGGPIHFMJGGILPCNKDOGRDIMGHLKKONJGNHERDILKDQQSX]T\_e[POVNW]a`TLSJI<ECJMPWMLDFNDICFKUTHFOB8>8AJLDIKLHPMDMINJGIOTOIOHRN@:BAF;?CPRW]]YW\e\YYK?QUCGHDAMDKW\`XTNPMLFLGPNGQNOTOGJSOSIVOJQNSTQOOMMLNWGKTEMNGHNOPIMOIPLOOPORJNJNJEHLNMKKOCKMNQIGPSBLDMFKNIKSLBFJKGEHKKJOEKJMHNPKHGHJAMMPDGHGRBNGJEJMBHHM?GFQIRQXJPJEJXf[XYX[`\Y[]faURSOKJKL;IHHQYJQNDFMMTSQTQD:HD7BDDFHMLIOGOSNRKFILLIIC>HNSLIEJJK==BNMRU_\]R[S\UFLUKJJOO<>:@PV`^ZSQOQQNFRHLGDSFJLONTIJRKGGNNPQPMLJIYIRRMOYQNJPRPGMNJQGIGMKKMFIMMFGGHIOKLNLMILGHMGQJHHKMRPBKJJWGIFNFMKKCQHEMFEQFMGOGEPNLEKOEIOLGNLJFMBOAIKPEIQLOPINLS[eXVZY]_\XY][`YOJKJEFH@DBRY^OTLCDMGSUOVQAFBDGEDODFKIJHIMOMEJPMLGMACJQOMTGBDMC6IDKRRR`\TQSO[VNRNMMOUKBE?JOV^\]`MFOJGLRLKMNFNGMHKRLQIPHOLOQRGRNJMMNURKOPNMKMMRUSMMJQ@VJULFKQJGTIMDARPMGONMMLHJIKJHGJMTHMDKFEKGIJNMJJHGOJEKBMDIJEMMKAKNAEDGGHPNHDFMHLIAHIJHOQIGINORHMDFMMNS>?K?GS>=BGEO3=B<GDMISPXWIBIHGDNPWZHJZ`YZJIRQSMHKJIJJHOGMMRMYRFTVMABDH@IBDHHHKF>ELWQMXX_aWX[`WUSOLVNXA@BENJIFNNMHKIQJNHQIFGJLPHINMKKKGNNLMDWIRMLNNNOHMLLJRIJOLKOKLITQGJMLNSMHLOKQPMSPLMPHHGNKKJMLJDHGOD?KGJKJFK<OGFMINGJJSJHPKLHKLB@DFKMJG@HLFEKQKJNIMJULLPMCPHIDC8FFGEC:<9D?:895FFJQMP^SKLA;CEIQYWMJa_Z\VLLPLOUPHLNPOLVI\QUOSRTQKD@BHEF@7EI=GF7=OTPKZYae^_\]TWZYPVMJB@@LPWPJHRNMLIGNMUMPLOMPPHIJKSNMLMENRDOMMEJJJGQMIKMFHPGPEHNTKKKLLHJOFLNKONPOKHRNSQMEMOJEMHHOIJNOEFFCSIKGPM?CECMIAJNJIHIKJHDBILIKJEP?CGOGJBGJIKEPMLFPHSQTPJEKGEFB8A8:<5=?4/2;GGIH\WVW@DJ@LPNJNNPN_`]^NFOLLIHMRGGJMRIJJKIQHNNL>>>CLKBHKCDFE?7EJMOH]\VWYSV]^\``MZ_ZCA?>DNQLOKPKKSLNJVHFHIJOIJOEUHNJIROOQHFNOJOLCPKJJJGDPJLGLGNKCJPTJLMJMMHKQDQMFFMKFLGINIIKHGOJKLOIIKLIHCEQLFHOHIIGLFIGIKMLFEGKIJGFNKFAEGBRCJIGHFPHEIEPMMIOEOC=>GHF7;B<?:B<6=55MKLORU]WD=AFQJOLPRZJfh][HELKKHKRQPIIQQLTILNI>FPKC>C@GGIFGGGE@A*:HFLQ]YZY_d^ZVT^a[BXSF?A8GJNMCJQGKFIPLHROPQNGMKSJPMMHHPIMEGFLLGKKOKOMSFSQRIKRCNPMIILQMOKJMOOLMIUHJOJJIOKNIOJCEORGKGKISEJHCMGHJGENKHNBHHLGDGPKHIKGPHBEJGBHLEFFIHNMOCQGKJDOI@NGD=<9>??AECG@M9MIE;CGXZ\YPV][M?>HUPMIWY_WXaWLDNHNPMIOKNJJMGKMRSKL;9=?HDJFIONLAC@8>=><KKTUNPOTZ]^YdXUQRQKHLSMNPHKPJMLPLMIIMQMMMPONIRJPMJNHKBNPYJLKPJKMMQRRGLOLMPLKIHDIHENRLIGOIPMHKIKQNCQPPIMNKICLIOAIGLUJNHM>FILOFHMMIHKJGGMMEDIEGDDDJJFGLKFMGAITCECOMSUKPNLKC>DJB?F>5D?<@=GCHDNLHC?DXY]^\^\ZJ>FIRSS[U`d_VY]PPLGQFOSIOLPNIRKLLKOQD8@EMJILNMKOBFDFH:AFRMWWXJEJUXUS]ZRNJMH;EIINRJMQGKIMHNVHOPNHKSNKKLTPQBLGOLDMKHQRBISLPLQPNIMNLDLGCNDGMGPJMOKJOQNHJMOKKKLOPAHJGHINMLFDKLLE@EGFNBGINMHEGNJHJKJJKKGIJNLLNCDKH?JF@QIKIGRKHMEENMPKFEC??HC=:ECF<GEEGG>E<HMPHZT\_ZaXM?;EKNKLYba_TS]VJFJGIXQMJMJHFNEMAHIHI<CG<FORLGLTCJ>>?:ABRTRXSSNMSY]O\YNUE<EKBGHNIINNLROTLJOOLQQPGRKTHKLUMNLRKRHKPLJNNKFPKPIIJHFLGPKGLKKRIHJLKRJQLKKKTJDEPNOMKPQKJLPKKMMOILIKKLIFMKDIIGMNBCFIDMJIKHLJCOIFIDFHCRGEGHGJMNJJNOIIHBLNGFPGH@LB4>CA9DHJDDIIJMQHSOZU\WcTHH?HLXKJZd`]UYRTJNJJKIHKFIJCKMPJCFMFE;DNBERSGKSQED><DOIMLXPNKNSNSUPSUQNHD?CDLNNAMGFNOGFMLRRQKFQLTFINKJJMOMGNNMOPLDSMIIDMKRHOFLHFDMVOCFKKLKJPMKJRJLEPUOMPKSRIOHMWNKQNMKIIQEIKJFIDIEJLGFFFEJFILDJLKKDFLGHILHHJAJIGDFKNOIODOKHFNUVFQRSQZPRQ@:C=?NGKIEKGRLPQ<<<A=D>AFCL?JMHGW^TXOXUQJKIKOJIJOPITKLPKSHJ@FGVQZY[YUQXZPWHQNR[ULFQN9FKRPLQQOAMMJHPM\[SQMHMILRSHGMUMNJLROHMILMLFXODOJCSGQQA?ELDSMGPLJOOHPGDOGJJLKQKNOLIFOUIKOMOHNONNGMMJUKIGPNMNGRMHPHILKKFIFJKJGPJEGCHEJBHNGDBHOLNJLLFKMKEEMKIAOQHOIKRNTRRWVTXS=<9>DHJLCAJHLNBA71;C=E6>FPRQKLRO]cRRRU[TIPBIPIKENIKOKQHKFIMNCTPW^[`YMW^f[`VLOUOVKLQU?ALJRTONNEJKPIPSZYZ[RLGGSLLPJMFOFHIJFSHJILNLJMKCFEKGNLRLNPQMLJMPMNCOJNKHEKEKKJMGPOIJVRSMJHKQLOIOMKJKIKDIORLKHMLIQJCEGIFGMFADHP?KIJNLJGFNGIGOGGPMEHIEMPSENOTRPFEGJMGVT_X[PW[[A@F?IGLKBEGTNSLE8?6>=7<AGFDIJHGA^`UTUTQXLJNHINHKPMRJIMTTKNQNQTUUXbRXQZZ^QZVY^YPUOUMGL>?=LOKKLIIQUY`SYT\cMPNOMPNOKLLKVLPOJQHIKMIMMFQKKNAKOINOPIIQMREILKJLHNMDJPKLJNLOOQPNKIJKMCLIKJNLSONKJKGNLRHJJPGLBQEOBLJD@NIJPEHJEKELIFEOLHNPIAIFIBGJINCHKEMFFGKPKMSKPXYTNU\]A?K8QPLAAEGPPNDN7;67BE@GIGIEKDGKX_YYVNRRJKNJ@OLOARIJNNKLCHLNYPUXUWTWSTXSPTYN\SDMOCGKEBJFSQINQPOOUW\^ZS__GORKLKKCIMMKVLKNNKKLVFOKJKOOQKIONJKLEFKLIFLJIQJM@JJHFLHEKHCLBGEPNPJHGOSJPLHNSEIKOSLRGGIHKLJPDLIHFFLFHJIMIKEAIMJFLNGBCBKDH?IJFFAEJKOEBHFLPFILGSNNSP]dRVLSCJDBRNMGHJIEIQKF=>A:<=LFVQL@HKBJZNS]SLNJEGHGOGRHJQMRLKLNF9BNLJLRZV\XVVWRVUJHRLGHIFIBJHKHQQQLIJGLXUPKOTVSRFOLIRRAPRLQJKPBKOGMJLRPMMIHOLPRJQIJHHJGGGFIHEIKMJIJNIFOLIRMJINRGMKMOINQHROOKGLIHHIPMIEFHHIGEHLEICPI@IDOGNLII@IQGPQNBLNH@KKFGJJJFMOOJIGGFJMJJMIRYW_\ORSNLFIENPBINJAHPNPG?:A>=;FNPUGLEK?DKMPWNTQUINPLUJILGKMJIMNJ>>5GJMCL^`[X[UV[SSEXB<EBQIADILINEOROFMJKXO]OMQR^UTELHIROREPNOEJJMNPIMNRNMHJCJOQPIEJLKJIUGOGMROONQLMGCAOPHGQJDJQKDPODMDKKKQLCJLQJPLONLMFNFIJHJHKKG;JNGCMBICJIFJLMHSHEJGHPHQAFQIJOEHMGJFFONNGIONFRZTNNMOZRJKHOZRLL<@BHXPPQ:5=7IKKJGDNKBH<EQWNSLRPHOIHNNOMMDOIQPLPRGGEJXSLLffWXXX[[[[\VG9;FAKJCAGRF?INONCKFUU_aQRPSKCLLLKGMMKKNQLGEKLPRPMRMFUHQNHMQJKMDIMJJOOQIQVOPMILKKSMGNOOFJNAMTOLJJGOIIPKNHUJHJOPKLPKHDECHRHNDPOJJHMNNLLHDOMPFTLEGIPPFHADKKODHKNIDHKFIPLKLLMLEUVSMKOT\IDCJRRKFIFAHVORK96.4@E;EH?VJJI;MNSNSV^SQKIMNKKLNGLKLJQOL?ESMPRML[c][bVSW\XH\H=GCFLADCCPKL?ERODHCLQX]HGHLQMROOGLLPQSOOKLMQHNLNPLHJMNCMQMIOMEFJKQLJLOOMPLUJONNNMPLHJTLHQLLNJNLMHPMSQPNPKJMPJOHGIEEQJLLLEPJLFNKENHHIKMGADLFPNKIEJELLDJJEHCOKJKKLGLGMEMGFEOHF8>;B@CDFGJOLJDI>B>=?GDK;C=AKGJHRINOOMQZfdh[XX[SOGONINLKNJKMORHE6=JNNQEF97ALI>FLWhda[\NNDFJOLRWWN@EJ:9JEJKWPGKOSFMNJROPJHNLLQHGRPTSIOPQITKMFLROIKLPKJILNPGIPODPWMFOQNMJQLOKPJJEMEVNPJOKOGIGFMGMMKMKHLMGRLILJJHGEHJKJJICDGMNNGIMHPKOHK<JJJJOHIODFDCLELDLKMJIKJMKKJE6DBAIILNVPA:HK><>DE@?ADIJGIHSPEOMNKRYRafa__[UZOOPKJPNQLLAJJQOI<?CNOKIE64ALJJIE]_b\VQONPAJJPMRSL<G>>DC?VFNSLLQOKIQHENMSLKOMHJKJPSOOCMPSONNBBNNMHKBLMJNRNROPSORTOQLOMINLOTOTPNHROOFIERWJKSMJGNJNGIPNGHGFGFIHLJKCIIIJEIKHMHMDPMHOIHJFLFJCEGAIGDHMLFMNEEPWWQQKSIPHIJ<;JH@@QMPQHGC;?>A:@@A@@MMDYZRZPR[ZUDIC^fVYUW_ZONENNMPSQKOPLJAIHHDHCABA93BILOLKZ[XYIJMHC?BCMNQLCJA>F;EJXSMMVTZFOKKPGHLKKPOTIKHPTNRKQQIODMILNLLKJXNMINQJQJKSPLONMILLLSTJNRLLNFMLOLJPMHJPPRKROJRMINJCPMRIIMLIHEGCGIMEHHJDFLEQHJEMFHKLGEEIKUPGDPFGPMLEHEIQKJLLHNRPCF:=NDLHNRWVCHLBDIACNJLGUNM?PNSOSVRVTHCF]fSX\^Y[LRKLFLQQLKSQKMPJHLGSG?G@8<8AA<BJfZP[MSNHD>FHQMOGFCHC?;FPUTOKSSKFOOKNNPKOLHLJOLJKTGJIFLQRJNTKNPRGHJIKQLOVLQMLOMKVRXULGMLPSPMUKPKCIMBQLKELRPGLGLMDPKOQGJQDKIIHJOFIGKMIE@GJCSGLLLLHHLJIBGGAGGIMLLKGGILMIHMPRJJMBNGJ?>-DOVULILSPPEMULNVLEAHFPOO;>;GCT[HNOGUEIW^V^g`XRJJJMIOLKJMIHITKGP>M:<D<:B<FM@BOTPOMNN^RBFGKJPJ=:?HEVDBIPPPMISFCLILIOMMNPPKLGKGGKLSIQHJFRMAMLJJQNMONNKQMMQQLZSNKQLKOOPOMKLPULUPOGUQFOHMIMOFJITGFLUJLHDIJKNGDHNM>FEJLHNEMEINKJCHHONOF=GNBHBEHDKILFIGIJLKIONKLJQHS@D;AKUPSTIYVTOZPSMSKHBFEHHJF>:B;LREGJVHOXUS]ch^cTMIJNIPRNIGCMRHBJMCDI;9B8EDFIEGKSMHIO^TSDJGIQNJEK>=@EJ?COKQWLHGBJPNJMLIQIOMJELNPJIOOIKIGIMFOKQFSQTMPKLNGRPLLSPQUIISOVOSTJQRPIRGNNQJNOHPENGMKIIMLMJKJJOGFFICJGHHJHBGHJIEJNMGKKFMIHKN@AFEJHJOGEIJJNDIIIMKMMMMMOGUGJO@:@QCDVKNXKRKPQTQJAHAE?@JN:0;<UWOPRXQNPYS^mgXRHMKMLGPWJLPPLSKJCAA<=485?EFDJ?PJQCDKIESSJUKHIGIIEE9?KL;ANJTRRKXLKLOLIJINQKMNJPNLKMFOCNHJLESHNQLKRSHNPROIOXMMSXNSPVXNROKNRQLJMNKOLOMOMJJMIKDHIKOKIFKIKIAHADFKJFBADDGFKJIMKOMMK=MKEOSLLINNNHGPEKKHIOGNOEMJINJGLTFKNC><CC@NYZOWOLIKKMOMCDEIA@FF<@=?QUOOVTTKR[WW_a^QJGJTQQHGRINNNJKM?EGD<9>@HND:MJRQSOUSOJRWIOKF<@FHCF87KCB=OJNVILMOMNMKNPNKNHOJNIRMOKMNHIJJONJFPGSNMQIRQKQULRRIXGPSVSSNPKUPPQOSMTMSMKPHJXIOQGJKNTMJJLHHLJIRFKHMKFHKD@GKJNCPDDQJMQLMJIMCKKINDLOJFLQQDMHGJGSKKFNREQHNIIEJK@8;]^VOYR\[QKLE@BICDHDIAFJI@GLQFFNSYa[_YWQNRUJKKMRLLNMKPK@EHLGJ;EEMSZPLQ[W[\\^XSTSTQCEHDBPG1:<;E@85;7E@=>:>GHQKMUKLOOMQJODLQGLEPLLPGQSNLRQQQLSQLODKQONNQUUURTS\OSQQJRQKLNHORTMTLNJLNJLQSMPKRJJRGKBLDHCHEBHKMKEEK?HIOELHFKKMLIGQGMPESHPHMKJQMFMDFFRIJUEHNHLLG>EMB=8@Xc[QOUYWMAGNKK>DFLDECESKEAAHAGCOYXSXUJLMFKOFLFGOHOPIHGMLKHCH?DGIUZSN^][Y^a^X[QMSMCIN<IJP=6@7:79A8@KI6A68DHLNHPMIOHCMDHOOQLKNKTJILMLLTNHJJSKNMKRQTOQRYQVLPNMSNTSPWLURTTNKQHNJQLFHIJKPCLIMICFOKLMNGKCHI;FOEFAHLCE@IIHKLIKLKDOJEEE@LHKDRKHPULFMPIHKNOKMFMLH=AHQL:8=^SeXX[YR@7>BJHILNJ<DEIQNKEDJJTDKOZPUSLHIRPOQNONITLJLHTOXTMPONKIIUUOM]^`XV]\ZTNOQJETKDFCE9>E:<=CE:<D><E7FFIKHMIMITLQHMKMJHGTLJMJOPQMMNKWPHVPQJLMSTNTOTSNSKYXTPRURRTUJMTRPNRPPJORFRPNPJQKIEMOFLOHNEFJEJKJHFEPIDHDKKKEFIIQIKLHLMJIJDMHLOFFNHMOAEFVCMNJKLLMP@HHH@55<U[`ZUN`T><MFLDINKOGLFGJBG?F=HFEEXRUP[ZMRJJKVPPJMRMMNNQELQWPVNOCDPPKS]_^\SUXYVPRXTHVOHKFI=C:?<<>H;=@G>HCBMLNODSLIHQSOOKJHRILLMOIGGQKUOSLNEJONURNURQLTX[RUTYQRSYTORPIWNIRPOMNFJLGMLOLILKGPOHKOLJJMHG?ILMFGKJMI@ELENGG?NJLFKIIQKFJLECILISFKOHNQOJIIJQPIQPKIDD;<6<<JV[VXSSPNQOPJIMCHTENMQUSUAA57?JCOVVMVPRLTJQHMQKMKXNGONLKT[]KNLKOT[ZIOUTUVTUbjLJOJ]SXYFKLB9=9AFDMJ::;=>6<EGHGGPQQQEIBLQPPCLIDIMOPGQRORGRLVOIJIHOMLLTNQMRQQVNZPUNQNUQPTPNUTJIQQMRLJMIOLMMJMKKGCILKMFGCFMHEIIMDIKFFJNKHIHMKOHKLKKJHBGNLMHCKOEOJOKJHPSOIGJPIPCB9==ADEUVQUOTQSNKDAJNDCJORRVU[T?;6=NLIEOYNLJLLIRQKPNPKFOQEOTHKLRZPGG]ZYSVZWQKPPWa`[JGQXVaRTQSLI7:DEICI>=>E>8>8;BFKJQKIQGJKJKIKIMLOMLKHKPFIKISMLMNORNJMYQRXOKPUKSRPOZSQRTMQKQSJFLUPVJLOOHNKQEHJMNLCDPMHNKHH?IJGHOCEFKIIHHIHCHDRHK@EIQGKCMSMHEHNNIFHHJPVIJLHHKMLL=;3/77??POQKPUJTPKH:OYECGORUSRMW>87:EKD@KJNNJGKFQNMPHJJCHOOGQFMNQWJUNOXW\QYZU\W]^h`PGFLNUTXQRRKDEA9<BLFB>@J@?B:<JILGSGEQKKOINHMJTOOPOPOJKNSRIROTKQJQNILKPRNSTUIVNRUWNLTTXVRRNIMPRRPCILVHOKJNMMPHIOKEHKKMGLHGEIBJFMFKFJEJIHDDHINCKMJEKAGJJNFJMWFEMKJSDLPHJMNGKPLOH?A54;=>RGTMMTV\MJAHNQNIDEGKOONR>6=DGBB:FHSNJHNLMKOIMNBLOIHOTLRLXQMOWT^WV]\Y\Y]S^h]TJFDRUWTNPUKPMF>8FHGI:C>?=B<BLJNUIJIAIQJGJWINRJQRKHMMMLMIMLTKPPKJJTLNILZLKTMUJRQSNFLQXRVKWNKKRPJOTFMGRHNGVNIPIJBFGILENKENIMMIKEFKCHEFFDCLCOPIIMECMJFMGWIHONGKRJLIMLRLKLJKMNQONOKLNQ@:EDBAHHMJIKMA7HD@>E;999?>:>EL@=<;QMEAFNNOIPLMLILTEOPKMMLITURSVUWULKRLKLLFPPOHDDG?DOMPEEBE_UaTLXVYE>EAC<EBGZMLNLJMNNLIKJQGLRILKQNIJTOMOQQNJLKLKXNSQTSPSNUNJYRURRPYPTSJRLNSWLJJOLRJFMPOOIPIIMHAPHKLJMMSGCIOJIKELDGJBIJKLIKCEQIJJBPOOPEOGLHMTMISNGOKIQLIGIKMPPCKEKDBMLMJMLSEOFGFE<FH@D:J:?19:>EC?2-AHHF=NMM@HPGOJRGQUHEKILMNTNOOZWYTMI@LLILJLTOLGHKA==LDAGHM]^\^ZTRZ>9@?=?=BIRLJSHMUHSJLNOMSPLNNHPWLKKEOOUMJLRNPSCOLPGTMVPVTTTIMTRQNXMNQOQRMTLPINRMHIDIOIJLRMRHPMUINKFLGIHKEGEOBKJIDDHKJJAKIMFEKJJMEINMLTOJLMNNDOONGMMKITORLG;<CCHC?FHDAAAJEHBIKQFPNIFHC8D:;EE=:1:8@NQLJLDGCKIJJBGOJLJFERFKROJ@FYX_[FOKQ9HGFHNLTIIKCHCJGGJ?GV[_lcaTULOHCGC=@KONOREIRTPLJRNNMNKEVRKKOPUQRTVJRRSKLHNQRRJOWRZVPRGONORNKPKMLKMMMINNMNJKLLMSIQQOMLKDIMIINDKHFAMMFIKEJKKIJJMHIFJPKKLLJKHMLNEIEFKKHHMRLRMNTDIOPONSVHFKGC;KHKLNCFAIHJBHMQ>FI@CHCB@<7C@@555B>EOHNEBODMJPLHNRKLNRONQMKVNLL_^WSDEOE<JELMCQTNJE>AAJEEHPGU`fidZTMUJAHH=CCHPNHKOPJYKEJNLQLOHQMKHFLSOQIMNSMSJKMLSSPLSKGORLQMQVSLWRIVROOOXRMOQJMQKKMLKHOROQPEIKNLMSKKGNQLGOHLNEDLGGHNLKGGEKPGKBIMNJOIPOIFQSEHROROMNPMIQIMJCQOQKPC>KOGHBJQBD=HMCL:;<?GVROF;D@:9CGCG>;B>LKCMINSCNPMNIJKKMHKHLHWKRWUPQOAIELPQMKD>POWMJFKFKAFGFK]^hgbb[^H@<<JF;CHKKMRIJIMLORQLFOTJHTWPRTTJJPHTOSNOMHUNPSNMPPPUPNUNPWNUNJNRRQXNLQLMOQPJMNPPKKJLLRLKPIJQRLIKHFKKNENLHKICJLEQHLLBKGLJMGIFJHQFINDPOSPGTMKUMJLFMQHQPQRJROFMMPGENNEIDAEAEF?<EEFJSO57:CB8;@?889<9;JMPMOMNTIJOFGMJIRQONNUWPOISO[MMKLLJNNHALLOYH>CHGJJIERcdgddaaSPH>AHK>CDHETJRMEPPEKQKQLJRMLNMKSJSJWMHNINJNPKQUNHXLUOOTOKQQJKVOKUKUNSPMLTLQJRMMCGOHQKLELMSPNIRJKMIRKGLLPHGFPEHHJRJJINEFIPJJBLGRKPIMVLHOLOTMPKKKOGMTKMGOKDFLOFHJOA<NHGJF@FENK=AE:KLKC@@<<@4A9>637<BCLTNCKSMKQMNJEKRKGIMGRTUVRMDNTPHJGDJID>::DN_LRUJHJOHDH\bfdgka\NLKE=>9APDHGNLJOLHLQUMJUOLNMTSWQKQNQUMMVRSRPLPOOMLMUMMVLPRNXSNMPRMTMPRPMNJGILJSGMGPNORKQSHIILRRQKKKHVREJH@LHFILNFNLHCGGKKAMCCOHNNCULLNGFJHLINITIMMJGJJMFO?CIGMHLDEKLOPIBBNOKIH>>GPQFELE<C;97D;3:5@<TRUHJKNKKKIEMIHMKFLKPTQSUOBOQUJGI@@HEQGAGNQQMSNDHPPBA^VfWfbZ]IOI@@<>NOKHIJHQFNQLMQOLPTUPOKKRXUXNTMTSQNMHLQTUNSWIRLPRKLMKUNLUTOMQKMQPQOKIRIKNCJQIPMOLJEKILRLPELIQKJOPOQFKGKRGMMJDBOLTNOLNBMOKNGNLMXQGQMNOMNTMSNOMKLHKILM;NNNNNZgMPOMMPN^]Z``[PG@=JKNWIOKOSWWHI=AALLED=KPMJINNOJOJJHHSMELUKMMPJIKKKHPHHMKDMFDRRMAAAGPIJIB=>MTLIKVQM==ECKQNONJONGJTLNMLPHOJJMTKLOSGLOQXONGVUONNPMLNMLMNQVHKOSKIOTKOKLPMODTSPGILOOQONUPQOFSN@HIMHKLNGOEPRJMOLIDMLLPIKNHSOQJSKIGHFKIMIOOOJNFNJMOCKMKKTPNIJELBF@DTPicUUJGLVWW\Z[ieWE<6:IJLQWNQWQSFG>@>HFC;FKQMNKKHFRLHPIIML@TYJEISQ>?OPKNIOPPSKGLRQFD@>CHOPA77BJPJMTRLFBBI>JINNLJMNMJMRPSJLNNUONLPPPMPQLPOJSZRWIZKOVROWPSWRSKNSSRLKPLXMPFQQPKQGNGLEJHKLUQIONLJPHHMJKXJMDLJLOKMFIGMIIDIIEFHDGNJFNUFBQDMOOQOQKQJTSGRMKIPKOHNUTMI?DDNNXXVZFIQPPKWN\a\VGE;DINJMOIWYNLHNG@HBC?C@ENLKJJMPLKOPLKJJHOPOXQLNHBELMFJFOHMNNZRQDF8FGG<>J>C57IA?Y`JJ97=0LGLQKGOFMGIOFNPRKYTLWGOSMMMMMOKRPMNLOMSQKPNTTNLRQRLORMHQNMNNOPLQHUJGGNNNFMFQQPNNLUIHMEFLLUFKPMLMICKHMMLIHIHHDMELILHMLQMLSRLMTQLOJPNJPJILNJJRFPKN:@FAMKVYWX]TLORVHNNV[_cWCF@9EOOLNJQPFJEMN>;>IABCRNHOKQGROKOQFGTKQNMZLDGKDRDIRHEJXRKHWXVNG:;GEED?MF;;IE9JRVJI??ABHSPMMHTLKJMOJNMMVXOJNKLKKKVNRKWQSFORQZPRRQLRJRRIMPLKNCKMJJLLYOUHJJLJRKDHKKPLIJPNKIUHNJLNTQLQHKTFGGINIHRGGPIPCHLKIKRQPLRJPPKMKKQM@RJMKQKLKPMLCERPQLJGLTYWT[_ZX[UULPT[\SSPA?5;LQLLTLCFAAEF?:HCPNDGTNLQLMPMFMINUJMJPKWVJPJOHMOJNNLJQTQQKRAFNM8FJGB>LJGFA:FBH?DMQNCEFN?KLMQPRNTOLHMNMOQLMNOOLOJQQMQQQFXLRSORRNFHTMHWPLJHFLMFMNNJLJFMKCGHONMELJNOTHONPLPQUKQMGGNHEQHIIMDDNOOFLFLMJLOMIOUOOLLDONERTHEPNHJMGJIMMMNKPKKGLPF?PZ[R]bUTY\_XNRLVSNRULEAALNAIILIC=6JE?>DIRLPIONGDFJIKGIMPRNHKGWOPMRGGZMNSOPOIJVOR@AA?MHD=BBEEJGLL>=JAG:DGLRHRMHPKOHRRKTKNSFTPIKUQTLPKVUVQHFROQNWPCOMMSPUNPSMMMNMMDMJNFKJNJMHQLKPENLTPDMRTJPPKOMQFWNLQPMJPMJCJNLHIJHHKOJLPLMJHUOLOMHPLMGOGLNJKJIMMKMLGJIMLEMJIHH?AOTQOLOLUR^_SYNMFNTKODKNFBRJONQ\PDE<BEIM@SQOTMUGJQRMOFLJRNPSLPUXUADQBXSRLLCUS\WYXJSGMC@EDGAIQOKHRK@K@E??>IF@FISGOTIFMSPKMKMONMMPSQRSNPIOUOJJIOORMUFMJPFMMRSUOMQHMQKPCNKLTJROREIHSNWHOJHTHOOPRJRTQPPNYKIQKOMIHJEGLIHKKMLIMJNSIRONKSOOOLOQRMLKOHKGHOQGKLHNINLOMVMFEQLMWSQRMW[VRVWRSNPJJMONJQNSNOJMKAJI?DCLM\SPRMOMJJIJNDPOSCQILIMXPLFRRWLVNIQSYUYZTHQONGBF@DIIJLKMNDE<CRHC@NHANNKLFMSNNNDIVVTPQRLPTPTRKQEHOLMQIONUQLTSOQRUNTINHRIONRINIDIKJIHEPIBJMHIMIRGLGKVPHKJPLNOSLIMUJIGPSLIIOHPJJIFPOFMEPJGNRFMXMNLLNKPNRKIJNNGLOLPLNMHNO]_e[USLTZ[UVJSLUOPRYQPIPQW\YWPLJJ@NMQOJHULLOELRQMROMJKOPNGMLKHBIIITSGGSULK?A=9<JHIOP^W]XQVIQOQSOOSMNVYVSc`T^[YQRRJKSSPEKINMPPQSILOLLSMTJROQOMVPSMMRQHOORLTSSSGLRGIKFKPPOHRVJNONHLGLIIHGLOOIJFQQJLSQPPRJNOGLNMEMRIMPHKMNQJFLQJLKJKPEIGQGLJMGPNMKDIMLOMMJOONONLMLL[aXST[ZRTdLTLDNKSR\]PVTNSWaY]XULIJMURNQV[RSYHPTRRKPHEPOKJLROLIPPJTRUPSTLBDA;9@@:>MLFV`[]^TOLSUYURQQQ\WRS^]a]YTRLNLFJJPJIQNLKMKLOQQQPLRRQRJPVORPFWYOVXYIOFXGMJSUMRJNGPFELOJPJILJMMKEGNOCONNOGKJJPLMIQJKONKMMHEJIMFHPFHMFRFKKPNHMSLLILSIOEIINJNKKJJNBPOPPJLGONNJMNW\]XRTXPQaQPSKTUZX_\XXRPX]YTSZYPLQUGTROT[VP\OS\ZNMMKRMNOHBSLFQNIMPN[JQQEB>B8D@@<FV_Q]^Y\VVOWXXYRWRMMRP[e^a_]\Q^ZURWGPKNROSPNRLSLMJRQSKLGLLEKNPKSPNQVNNSJOSOMNUQILKOJAEHDGKLHCEGNMHF@ILIQUKPTKUHQOMJOJOMTOPPFLKKMIRJJRIGIDKPOLFOPIILIUHNLMMKHPQQJLKGNOQLRKNIKJQLNOU]\[XYV[eRTPSORP[\_XYXQVSSILZUOHSLMOLPIY\QQOXWZMN@KPLQSQIIIEFKJTPPORSSNEJBA=94;MUPP[[^YZRVUT[UYRYSRLRQZ]``][Xc`QHNKKHGMNLMMJFIUPKRHQROIINQRSVRTIMRMIULMQTTXLHNHHORKIJECFLOJHKJHPJLMHFIMQMIFIOKOKQIPKIPJPEMKIIKPNLMLCLEGNJJGKLQHMJMRUNMCMIGOPLMPHINJNPOLMVLJCKHQ`d`^a[WXY]ZXVLGKLHPSZW`_TLLKJOSRSHGCINJEJJKP^gcbJOSIKSMJVOJHJPVRNF?BIT@EMADCIJ@EMNSLORMQ``[`[Z^ORYPTVNZ[WY]QR^dfJDGGKIMQNMHKKJPWJJLPOMOROUMRQOTOQUWQLROLQKNQONPQRKKKSRGFJIFJHDNNOGPQLROKGOLHDRQKHJJMSIMDLHIOIMMNJLNLPJJLNKLILNOKKLKJKMNFMFSMLINDIJKSKQIRMQJEOLMU\e[^WVRUT[ddRXGJNLJTV]_TPOQHVUJW@H>GQQLQIBDS_k]hSNIEJIMMINIRLQNNRMEHJLA?@CB>TSIGKEQJXWTP\`b[WTSNIVVWOILU\\XW^Ze_MLIELSIMMCQHJIPPOSQJJJSPMQKXNQRPQQILNXOSNOMQNPORNQNMKILHJGFHHMGKDQGJLIFHIOLNLJPILOFPNNNQKMRLHFHLEOONKMLMLCIKKJKUJPNQSRMTNLSNJCMGMJDEPLILIVMCQHQTZ`[Y]VUWX_TV[WXUPHGMWUYLHQHRSUQTNFQ=FFQIJJLZ`d\]PNJLJJJLEOGHPIDTPHBIFGHL@<EAFGJIPSNPQOHLZ[ZYY^ZTYYLSJQOZ[ba_\[\[JLJKJPGLQMTDQRNNONRIKRPNKQBKMWRFHSNORQPRRQFSNWMKMRJHEKHDDQLMCKJJOINMLKQGMGQJDLEIJOGRPINDCGMOMFGAJIOJMMMGGLPOQIGFNGOMOQHNMFICNQDLQKJDHPMBMDPLMHPNZV]V_^c^]UXLTZX\LJGET\MHKNUKNOEJLHPNKFHSIJQJ_T`\MMHHJKQLJQQLLJNJILOOJRWT?G=CGDILNNNQQSNSciY^Z\^YNWPJTKOP]_[dXU][JLIIIJNKQKMQPQPOJTLMVMUNRNLRLOMSUTPQSPVSQNLLPOQJMNODOJGDHPEKHLBMLKMHHJJO