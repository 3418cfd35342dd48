P5
256 64
255
NJLKCLNJG=KC?EJNOVKEY^WLPMLMOVTNMQa[B<<@PYbZWVQ[RPIGOEEDMKOLKPNOMWKOPYTRQPHOVPUTXTPHSQXONOOUMXJLKNSFLJFKNPGHLMKKJGFMDDOONNHLHOGMFQFPPFOMJDLSLMLDFWHSCIMPIOISKLSYOWRRLUXNPWQ^OJOPRONRKSJKTRNMNMPPKLQMOJOOIRKEOLLQOSIIMKNKSNTSMNJPPJKHIQPNTMNRINLNRNHLOONQOOUTWLVKQPLFOFOOBDMFQMPNKNNQ[TRTIJMJ]`ZTIWXVAF;FRY]\YXTLELJ@MIGGKKIRILIJMRNDQPROXQURTV^RUTQUTWPVQSLGOPPNNNNLJKNPIUHPFPTFJOLNPFIORNKJLROQKNFRMWKJIINKLIRMIMI[KILJQMELILLR[NUOWMYMRVWRSQLORTQVJPMHISOPLPNILLSMUKGQKRKIRKNWLVIQMQKMWIMMIPJLSTSPNQLLJIVOFNQLNLSEPLNBLULOORHMQJKLKQHJ:BKHMNA=LQQZ[`RSIKSP]d`\LNOTBEGIZXMRUSUTHMCG@EHOJOIHPOMQMGJOMKNMQSWNPRVQORLVVLROOOQIHLKMOUNNHILRPDKLGONQSNOGKJHIOKRLSKKKLLJJPPIVHLRHRJLHJJHDIONONKLEPNQJRYPTQMLVSSLOHLPRTQRVNMUITMYGLNPKQLTQGSMNLUNSFRNRRTKRLMILLLVQNKKNRPLNGKLKUHKJMPEMMLOLJKMDLHLFLIJPQMHIHHNG7=KHGHCAOUY\OSQDSWUSjdm^HQ[HH>9DYXFTTRQMIJ>?F?BAHNLNNGJIJQOUMMKKQOPMNXTUSRMYTPQNQJCPTHJMKPNJMKRINMMDPKRMMHJKJQREKLJQMONOYHJVEKNFKJLKLMIONMNGOFGPHQIPOTNWVPMYL[SKPRMOSYIOSXJPQRQSSKKTQILYRRNLJSQHMKJNLRNRMGLQMPMGYQPNKNPMNPLKKNLNGQMRPGONMFJKOQOOJKJKIKOPJMPQLPJJ3><5@2<CRKQI>B@DTbQS]TXRBEJLGI:7VabWMFIEA6=N>BFGRKJRQQLORRRLWOSUQOPPUJLTKUOURWIKKTRPNJNJPJTELKMGNHMMMQIJMNKGTNMMOOSVSJNPZNKPKMLKOLJHIKQGHIEGLEIKMMSLLLOQOWSPQOOMRUTOSROMSJRYPPPSLPLRRILKKJLQDOMMJPEFLLOJVHSNGORLOOPMPJMMINUFIMPSRKQKMOKPGLJLMNNNKGLJNGOILJOIJNII?45893?<JRKJ?@FEY`XQ[SXSOIJGD@<?S]SSOBPD=2KQD@ICNLJIGIIRRSTHPGQVVOOTRRTNTTNMSMNUPRJNLOIGESNTOIPNDKKOOMNJJJRMMKLQKLIRIMKQOFCMEJNKMOHPLLQMFHLKMJQNSRSHVGPPNQLNOMJQJCKQVSQQMTOORRMQJPMHENOSTFQOJGGPIQONGKVKMHLOSGMPKKJOKMFHNLRRNNNGRLHPMIICGMIPMRLMKLJMMIJQGPRONKEI?35,I<FAQNUWKG<E_XJO\b`ULOJO=?=DKZOHYSGE>:DCLIIIIMOPLHQNNIKMLMQRMTNLTPWRPNMSUGNNLMLEJMMKENMELLOLMJDNMMNJOTQIKLRJQORMISIMJHLPHHLKPVFIGEMHFFOLHOKRLNMKMRJNPPUUMMSOTNOQLMMLOJROPLOJOSMGLEIMOLGKJMLGLXNMPPKVNPPKNKQHMOJLMONNIOMJMJGXKTRIMMKHOJQLNGPSJLQMKJCRKMJIMOFD7:87C>EFEPOLIOF=Q\TRWXdVI?RMH=D@MFPLPQII<><LIGJHILJISMLSPNNKMUVQQQQIMEONSOLQLMGPOUOOIPCIPNMPJKHLLQRJXEMMLZLKRQVRQRGOLNVPNKTRKFIHMFNNKKGRHLIUNKNNOJPLRRSIOONMTQNYXOPTPZNOPPYSLJUNQJRULOIIPHOJJOINMIPJPLNNIRPOPLSQLGPTJNFOJPNMPKLQTMOLHHKMLHLLNRQMMLMNHLNNGNGPJJIHJ@9BNKVQOGJC@JIDJUZJCW_O??7:E>4;OUDDOILL99>FEAHERQPKSPNIRMJLMLRPRULMQNDPMIMNHONMHKSKKEKHEHMOODFPSIJOJJNHJTBLQSSITLINONHKFOFLLKNJFIQPKKJIBTPNIIROOMMOJROSUOQTRMXLQLTTTOHKHFMPRRPTNNJQOLJPOJQJRKOLMDJKVGEHUUJSHJIQHOKJPHLKHRKOOMJOKSEHJNJKNOOIROOHMIMLNGILRLOMOINLDOE?OSSMPMCNIINKPXNLNQUL961>D??5MUFJHKPR><2<H>@IFHKIQNFKLORLWGMTHJKNSVTLNILLIMDGOMJHGOKFMBHMIOOLFJLGVLJJISPPKMOGLTQMMJLHCUHKQLMOHLMMMOLLPLLMSIPILIOONSMQRMKWQQMXNRTPVVRMLSPQQTTLMNPLKMKMINPSHQOTQNKLHMXKKLMUILEOLKJLOSOILUPLNMRPIIJLMOMMNMMQNJMHQGRGQMGUJNTRIKOHPFEEFEHFE?>CKDCGMRNAPUEL@?8B@1./DLJVVJPX88:?JDH7FKMOGNLQQONPIRIHRRMNSQPIMETPJJQGFMNIONMMOKIGHSHGILMGIPMOIQNMFMKOJPUKJRYKMGSJNJLMONHMGOLOIMORFLKJHOOJUPOONTSUKNOWVPISVJQQQQQORQPMIKONQNQKORKLPIMKGLPRJRIKTKQKNLQINOLOHJRIJSGLPFRLIQFLLPHPUPMQFKKQGJKPORPIMKLNKNIRWN=GJNIN<GJ?B5CCTSSIOMIL7@E8:A01ISIPPMXT=78>JF>:GKLNQNOLMLKQKKTRNNTKNGXJNKPNLJJIIFIFMHGHJLLJMOGPSQMMGSKNLQGTQPMLMJWJMSPLLSJMELHLMRKKFKMJHKPOLKFOQFTKMNKNOMMNHTRWLIMJUTKSQTOLLTPHJQMMRQLJRNFEILSOKVNJIMOJRKQONOQPHPLJMLSJPMJLNNMOKQLIJKQKVOEOKKETKHHMOLHGHQJEONQLJQFMLG8;LMJLBC?:JMOMC:EELMDGKK>CFGNQMAPVBHAAGC91FMPONNOGIPEHNVTPLIJJKUJTOMMMOKKTMIJBKKFJQGDKAJGKONFMPPMKTSPPJQNLLNMOSRLMPNGRMPHKFNOCKERQKFONEJIINMPLRLMLUJTWROLSLWQNMTKJPPOUOLQJKQMMPOKOKTHMNONJNMSFTKMSKIKNOKLTLPSUMNPHLNFOMOIRLSLSPPOROJUILIQRKLLFNTKKLIKRKMOFKONLJ<7>OOHLJC<<BODG?4EBGLMJLG??IJJSHKHNIKHDA=,1GLMJPFRPJMHLINPGMIRPNQMAKNKOKIDIIKGGJFJJMBIMHLNNHMJTMRPKQMRLPKPFLRTFNRQHILHHSLOPGP[NILJGAIINIKJIILHJJTSOOLGTHMFWRIMMYMSYUQNTLNPIQLPJVRGRKOOQLQHNPRPIGHMOOQOISNNPLMLIFPLIELRRMJQIKOOMOESFNNNPNIECPULKQLLOHHJHPQFHXVKOP>?EARIMNCCEFPDJ;;=?LIGK?MLFMMBJPGFQGFHA=84:KOJKQNJKLOPMNMSQMQMLINCNKMKOKNMIJLFIOILJGJMKIOGQMJONSQMQUONNPMMOMKLMMMRSLCELNPKRKJOIMMLTNPGKQDITMOPRUPSLMRSNQRVOIOOGPOKEWOJJOMHJOPPQONERJKMLIRKMNSLOKMMNKORIHLNLLLFMTOMRQMQOSLHOLJMMNNHNMHSLMKNJMKGRNKNKOGFIIGJLQILNRPEEIPEMEOH>ONCD<:<=NIKDC?GDQQERUEMJDKK>5<8<LMJMKQJIMMKOUMJKOMNLONHKTNGLGNNMGJ@HFKDLKHGLSHMGOREUIMPNQMQRNNQLKXJNSQLONMNMNONNKOQMIHNSKPBJIJPMJMLRQONGLQGSFMPSXOKPWOPNRIMRINKJUOOLGNLNIKPOLRMQRJIIUQMGNNKIPTROJRNCMNWLPIDRIQIJDNPGKONQOMSNUOFKHURNCOPMIMNHPIRIKVJD]NFAOWGYOV_Y<5:489=>IGL=G@FMNEFEIHA<ECNKAOPKONPBTNLQNKONRKORQKKLJPNGLFHPLNKEG<JLCJJFJLFJHGKIRSQEKIPRSRKPOKLLOKMKMLGCPSKVKVNOLJEKGLRNNOMPNPQRKRM[OLNIOKFQTLKQCPIQVNPSHRJGIOQPJRETKOJOOMNLOHJSOKIHLKQJUNSMJSFTKSEOOTLMOPSKOOIOPSQ_NKPJQPVJJKMEPONFRZLONJNERKROMKLOOUUVVVISQRUW342/A@<?OIDDCEHLEKG=:BA7FMIEAHMNQNJPHQIMNNJPUQJSGQDOMKMNKN?NLODKDEGICDEFLHKHHOLBIPJQNLHPIXIPOPTOQKNQHNQGTTMMBMFULNIGGNLMFGKQRPLNOOMKNFSOFOOMOPPIHHKJOPJIONNQMLNSRKOHSLWMFGJMQSNOLUOMMLGMVNIQPLPJPPOMMRSPKOPJLORRIRNOJRTQKQNQHUMHMFMNWLGNFFILIKNKPPKPQSYMPS[W\ZMK+,73:;6;MKHFNE7GRC@B>DEHFIRFEG;;OMLQQLEQQJHKQAMOKPQJMNJFHIKIIJKMKGODQHMJRKFDTLHNHHOKKNRPLNVLQSSSRLOKLJIPJLQLRMSOBJOLRGNLHJNNKEMPPIJJSOJMQHMNEKMMBSMHMQOOMQNOGMNMQQRSFELMKJMRLQSQGLLMROLFPJILSMTJWONNRINHQJMKOMJMQPJLMLJNNRLSJQHKGPJPPNBEPIPJFFMLQ[`RLQPPRKP[UPMM+?55/;12NILCICHOPKCJ?IEGGM\PKM=BJGOPKQJEOHQMOLNHDQPHRQNNLKKGNLHBMGJFHDBEDIIOKDKNDKOMEUOLIPQLPIMEMNMSNONNKLLNLNPNMPIMGHFJIINDPQNTTPPKOPRLIHIMRNQSJKKTTMQPILMLFMNOHKSOKJMJLLJSEOTHIQOQHUPBMJLFRHILMOISWJKNQNOOGQQOGUOLGMNLMNNLLKJJKPEKIKFFOFKNTHPP]`[\]LINEGNJRQKE@?4::89=GKXXQNWLMSOQDBIHNXGIGKNKMIKLJNRHFIJOLMJMJMFMNNIKFJOKQGLNJNHDFMLGJJMRJFMGJNFIQROOMHGTNZPNOQPJRTTMNTQIKKRGDIOMVQINOMEMMONOHRJNQMPTQLQQPIJKSNLKGLLLQJQOMKKHJKPRLHGNKKGHJCKIIJCBIGTOTVFQPDFKTOMSORQPRMKKHJRIKTOIOOMKOGJSGMVMMHMLHIQNJMJIQLESgf\cLMJLQGVOTSIKKB?HB5==KJWYRPZPOMTNEHPMEFHBOPJJLIMELDIMLLIQIQEHLGLBINQEGKMSRHJLKJEHIKEDMIFLFLLQNHIFPOMTLRQHOOQRMOKQNOIROLLKOMPTPQNLIQCONDJKIMLMTSGQROGIPMQKLSQJLHKMFQMPGLPNJMQNMRONSPRLMQJHMDJLGXNQMMQLMRTFNLTUIOOMKLBILNMOIJOPOIONEQUMRQJSUIPPQTPLHJRKIHNRJLNTdXdcSMGFLAQQRQ]ND@CCI?68TYKLPQKPDLQR>FGPFHEHCIB@MGKHPPFMFQOQNDUJFPPHJMOPJNIJAJHOGNJEEAAHFJGCIKKJNHHOMMKPVIRKTNIMRMLKPRMWNKKMFJKJQTSKNPNNMLLPJOJLPMKPPMPIGKRIKJDFIFEIGMWJQLGPSPHFLOHNUMNHLJPLHQJNGJLQPHMKNHSGVKLKQCOONPNPNLMPHHQUJIPTKRLFRMMPNLIPPRNOIPSKSLTIEKNM[b[[KJULBFKGFJTRKFIA?C8ESQSHKJJ?AMXRNALANKIG@GC@MKKKHNGNILIMJQNLNRRQLKHHPMJLIFKPJHECFHKKLGIIFIKMMLKPKWSLNNQMVRNSPNQNNKRJIHTPOGIHLDQSNRFRDLSWNMONENJLQJHKOSRIKRTNJHHKMLFMHLTJTKIFJKMMOLQSKKMJHPHMLQJJPJJTIOKRNNKMJKLQISKNKOLGHNQMJQPOOJJKNSLMIJLIMOLNIQNOLSNKQPPKEHIKMNEAIIDB><OHSVNQSJ[SLPPFILPNOKNNGKNLJ<@C=-?GERTQQMIIUKFUMLKCKVJM@EIJLJHJMJGIKOLBG@RJFMLEHIDELIKHGMETPPHMPOFOMFRKJQOPNLRKPNNJOREIKSQURJNIMJQJNKPMKLQOILSJLJLOHNBKRLHNJJNJIPGJOJMLFRSHRKLNNJJWOKJQKENNGOPNJJMOPNQLRNNSPPNXJPOMLPQPPLNHJMOIOSJIQOUOOCPIILJIMPFNJDGOQN;D?BAAFH@SL\OUQJ^RYLQQSV\TMMQPHACHKLHC<55=IQFGLKKMTKKILJKKRMHCEOHLOKECHIPI@KKHMEKB>LCHCLNKPJKPIHFKQKFIJLMNNKOPMIHOQRESLLKPQNRIEFNWEPQRLMPNSRNNQHHJPGLDKKPNFEMHIHLJKOHRIKRLMMQAGNGTLUJGJPNIOJQHMPBQEINOONHJSLQNPMPTJJMGLKKHMPLOFLQIRQNNKLJMKOJQNIILOLSLMHMELGWQDDGM<@=PIEGKSRGXOVTYV\VVZ]`\HUFHBEDGNNRC7679HEPKUJMLFNNLPDOGQKKJJILHEHONPEHELCKFJHLJCJHKLNMHQJJPKLSPTIRKKJRMLMLJKNPKFTGIILDZINJMOLHMUJJSNIPMRMMIJJLOHQFHNMFNJPEKL@IIHHHQFLPLIJSNFKNRPQLPKKKJKMPJSPPKMJOKNNGPIGIMNSILONJSKSLMMNRKLQNEUPFONTHLNLQSRKSHNNMGKPHJSORKGEKIC;KC?CJJPQKROPIF[YQYWcd^UJMN>K;8DQPD<@@7EGLJMKJQLNMOFMMEHOJRLGHEPMIFJMLBFDKJHBEGHG@IHPGJGIEIKJDMTMQHNSIRTNOSPONPKJOOONMLFLKJNBTHHHOORLQPGOLKNLDPQQKHORKKCEQDDIP?FAJIGJDERMENCTIGJLOIMINNKMKJLCRNLLHPJLMROKUSNPOGPPMPOMMSSWMXLOMIQIQNPQJPSLMKULJRLJLBJLTOHF;HMIKO;;?AC>>9BJJ99=IIWcYaVda\M??GCM=EJTPBMDGGMMNNLGLJPKIMMNSJLINGJJNFJFFKOGDKFCLFMIFKCDFCDKGGDJLIMUPJLMNNNJWIIBLPSJMLLEJIIFNOFLCNGIKSQOQLMNQNJIKNNHVOILLGNMJJGMMFAHIKLDOO=SJ@TNQIRLNIQLKUHPMJIIJVSLPWKOHSKORUNFIJPHOPPPQTJJHHLROKIPNHNIPJIRMJKKMOQFLJOQKJGMIHH?<AGWLP><F=GOA?B<?@>>ADWhbY^fYRCCCFJHKCNPODG@BFGNHTOPMRIFGMKLIQNQWJPOFONILNJGRNPKGQENKIFKJFFKDNP>IEMJPHMVSROHMIIJMIOFEOKIIJJILLIHGSMOQLRKQEGKNJSHKOTQRMMOFNIJKKMHHOEIQJPTMHKDJNLKNEPQJLRQQHOFOOMKNIMUPSOKMPFSIPMRJKSONQQLQOJRUPMQNNNOMMQFNJLMQJNMKPINPDNNOLPIQPPGHMDIJQLC5>>876KNB?OF=>ZZ^^dZgbQGG@E57JIFHABNIJMJPJOLQKNFLNHHHJFHMELLLORNHPFLJGGFMHGJMOLFFREJGLFNPECGMNLHOPNOLNJKLPUQPNNMOKMNLIOVHKOPRMWJQRINOTQTMNKSVNMMKGILMHMIIMIPJBFIGRKKPNJKMHKJRKTNONMLNKSLMNIJODJMQOORONKMROJTLLHNQEZLOMKQSUTJPUOPNINSLNSQOIDTLJHLHOJOQMNF>CFFUVK?;/9A>=IFGAMH;DQ`N]ae\]INJA89?DBFVJHJGHEFJIQPJMNHDQMHKOKGEGHLILLOQMLINKDJF?LJREIEFIFIG?KPNQKOJMLORJOHPLNNOOOMJGLKGUJNOKOOIJHJMKPSUMPOJQNLPOJSTHMIMMGMIHLIFHLKFFFNKMOIMDDOIJLJNJOBCNHDIKOSKHKEQPGLMLROQLJGLRSPLJRPJKLJKKMQSJOOLNKSKSIRPGQIUFNNJPIMJRPPUOOKNKMOIK;4;8FH:H6>JA>:@BJVBTOY?HRWMJOF;HHMINDDFFFIJLNLGANIGKKKEGMMN?OLLIIOKHLJCHHIFHQEGKJGILLSKGKFKQNMNGOJMEMOMNNIKNFNSMGOLNJJSJNEJSNPKORPKOPNMVLGROPGIJLQLKPHELKGIFNJLQCHGGHINMIFEILIHFLNMIGNJPNTNJJJQGLLGEQNSQSPJOMRGOLJNJOHNMMIKRNIQIPSNMNUKFFNOKPKHMMLHOEHOKBOUZ]RHJH6CD?:@J6=>JB;C=JKJKKMADVNMW=I@FLUNLIAIFPSJMKNHJDMOGIJMKEJFFL>LGJIHIHNHOIMIMGGKMIFIEIDEGHLPKLOKOGMNFPSJMWLKSNGNNFJQLRLFOPNTPOIMSINOIURPLUSQOLKPKLVMIJKQEBLKFGIHKLOSFJJRJLKJNLPZDPJGHGOQJTPNPKGMPJJLKPQIODHNGRPGMMNINESOLRMIPIPTNPSININMMORLQKQMKFEQEGOLKQQMVRLULA?9=B@LG?C?>;?<IPUMQEBAENKBA?<>BCBMTH?LNLLMKSNJJGKKIJLLOLEDMNAINKFKGMPIIFKGJLHFMNHJIJJCMLEH?KKGIKFQPPPPPJSOJOOKSOSIJNROKKHPQFPTUILFQPRNSKPIUHTQNJJMMLDPJFHGECNDGFJPOHMHIIIKIITIOQRGNNINLOMPHLJLKQQIKJPMNRKQMLSQHNLQRPSOPDWSVOHTHP[RRJMOMNKJQSJOHMTLMLKKSPMOINJQKE>AHH>HGED;H<<=HHQIHEF=?UNKCBB9GREFNHBKLJKOROOGJJMMOMKMHHJHCHOKHHKUCHKNRQMGJIDDKKKIDCIJO?PLENBPEJJIOIMFMMOOOHERMSJMJEKMMPMNLHNFLRQJQOKIPOMJJOKKLPIGFOLMPQBMGLBIICFNFLKJGKIIKGLNGKRNNIOIMKPOMNIRULINJNMQMGKKCQPOGPRQLKPLPTDRVMWOPJJRQORMWOPQQSQILGPAPMOKLMLEO[MTVHAEGHK<@??9:KEIBKFRLNILWD=@<>F?AHNDHQDCCQKJEMJKJJRJJNEHHJTIELJLJKGJKIMHHLHDMBCJHGDFHD?GKMC?@JBGNHK;JEHPIMJFRMKROKQQRNDOMNMTNHOJIMQKOJRKPJOITMNRMMHHKQHHP?LGCIRJKFK@HGOJEMJLQAEJMSMMILHUWMOKQMJPONFMHJLLPFMOKROOOQOORQNPKKOJIMSILNRPRQPRKMJHQHENUIMJT?GOH>IKFZ]XPG<AHIGF=3==CNMEDIBLKPORQD@AKECBBIL:@VLJFILNJIRGMMGILGNFMI?LMINIMDKJPGNHTLFMEFNJOKFBLIKKHGDBECMJL@KLJKGNORFNFNOEPMUJLINPNHHLOIQPNQUNNOFQHRRNKKINIJEOSLMPPIAHFDFMANMLGLFELEOOKJKFEFJLNFJTROLNHJNGJOLNKINUSNJKNOTNMNLUNMUPMPMVTOTINMQTJNLHMEQJLOVNKPKORKOMMFL=EMLZGNDGMFL;>7:76@?G?>IUINPMQ<5KFECNLLEKPODKCBKMIJLNKHNIOGGIJOPCEHNKGRALNKJJPOLOKHHOEHFJEILDFLFKEBOKMBNHQHOQGNJKRMIKNJUPORGWNOTPLNSMHIOKMLHRUOKRRPNIEFQOHNLGIKIFIGKHMGEFDLAKJNKGOLOINKJITLNMKNMIRMNPQIPLNKMJWGSOLJIORMWJPKTRPMMQRRIKQLDMQGKGOLQFRNNGELGNLISMFJICDHJJILN>HSF85F;<>A@B<BFZTSJPO;.FA>FLIOSNQPDUYSNINPJOENIJOGCKFHJHJHQLQINLHMJIHKMPCGGJDCKFHCEEEKCQ>JCMKGIJGIIDOMJLPT@LKLNKPHNLNJQMKOOLKSTEOQQMMPQMOUMSHGNLNOJMLIGFKLNIEGLFJNFKJGNPMOKPGMKDLHHIRGJJLPMTIRSNKMMOQIRVYKMJGRIZOUNOTPJTSRLGNRLNPOSOMLNPOPLIKIQLKOJIKJHDI=CGFVWXPKFC@:JBD;ACEAI:>QTRRJ8FG=F>3TVUVcZcdJNHNOKLGNKGGOJLHHFJKMJAMOKF@DFMKKIGEHBNMLHKLFHKKLDBNAKEADGKRQNLKHLIBFTJITSGUPLLRMUHMTPHROIOOIUHQUQJOJUKNQSMNHIHHJLHKQJHHKJNOIFGFOOLMKJOQIIILPNKKRQSCTMKVONJSPQJJJOHVPLNLPKXSSZLPPKPQQOPLROHMRMLMKLHRCOJLITMKJJFHHGDD?HIIY[ORM@MDA>EN:HIHCH<FPZTFF38A:F62RXMF^jg_OMMKMMEKORKIJMLKNENGIQIIPNRJKKNNTNHKLIHH@KGCGQGFHEIFKBNNNOCEFNJMOHMPJPKLKTHGNQLOJLQMQQKHOPKROJMILMWNRIQEOPOHNMKSKOFJDMLKPLL?HOLNPEEIHHIPNNJILSKJNNNMNQONKMBPKOOPMOTMPTRRKUQORWRISKKMQNNNNWNGNOTUJTNKMKKNLMRFFNLL>EKLE>HQT[LM@>OMADPF==;CJMNVIPII<8?>:;;<GJKKZ]a^PNJGPFJMPJIIHMOKKUHOPTQPMJLLLLOPIKBIGNOLGJCNFCGIMEIF?EJIOJIMKIOIGMMQLLOGIOVJRVHFNOJGHKRYIPQMLJQNNOCLGNNLHKGLIMOCFHKLILEEHDLEKJKOQMEGJONJRIYKHTVOSLMJKGOIOMRPJQGJSQPVTQSULIRSNPMKSULMLJLRKMPQNNMGLLGKRKMMJMEQDPLH=FSG?=IL]QSOEJOP@E@J>>5=NUHEDKHNFCL?6;>EGPKR_P`ZNPPPLHPKJSFGOHNMKOGGICCNRMOFJQGJHMPGKJEKIJILGEHGNCIJEEN<HILEKKHIFPODJLPWNSQKQNNGLSHINOONPOMPMMLMRPSQPFOGJLILRLUJJDKOEIJQKKHHLNIRJQJSONOEMQGLIHKNMNHFPITQMLRFSMMOVSKSQPJLSNMHMROOOOIOJNQHUMGIGLPLIHTLTWJLOEJPHMMHGKIGDLKNIFRUNTMOA=JH;?99KXTBGNJLB:C>@ISO^VTSSPWPNOPUGNJQJDKKJNHLPNHJGOGJLKJIIMOGNHGINJNJFJIKFJJGLHNBCLDFCJKCNDJLJMLSQHAPKKRGIGOLLAQLKKPJMIJPPMHJHMMIHHFGPPFTJHCI?LLLIHMINGRIHNIKJQOOKLNULNIJNOQJLNJSSKPONNPUPPOIORIOQMLVNOHKNJMOJLIOTSKAMINIJOPLMPQQOLINKMZMHBMLFGBEDHFAIBPBUSSPQDB@99;AKXNL?QED=6D=AJEMWSZVNWVZOPDHPLNNJQMIMNHDKOIIKLNFJOFIOOJBLKWLFCNGKJEGKKEMHJFJIJHCHGLLEOGJJLOKLMILLROMJPKLQIMMHMFOKNKQQIIQUJIVRMKNPIPFPPCHIINJEHLRJGHMEOLNPHHFBBMKKRGPOMJIJHGOJSSNKKJOOPMPORNOIOMOGMJQSOTPPNQMOOLNUSOVMPLMRNOKDJGRILJPKJHNCIBJVUPBGEHDNOUHNBF?9HECQSORECDGFA@9@BDKS_QVLWXNIKSFOMLUOKQNIMTQGFCRJPKJPUKLQFINMJHOLOMLFOOQGEE?BBKEFHJGAEECJPMIHGLHDRIIMPOQFJTITHOKLKPJCQKNLNTOULNPJKNQLOPOOGJRNPKKJPLNMGKQJJMKPJGLKPFQQELMLNPQJNNMPGMKJOGNHNTSPSDJOTTLUTNLJNTROTKMNLUOVLIONKLOMPTJMORLOPSPCLKMTIFGWOSEEJHCWVGPB>HE9;HFNTURGA;9HE<0?BAAL[VSSVNQMLSVIOLOJKLHKLFPRKQMJOGSJLLPVFRLOSJGMBLIMQEJLEEHLEENCFLBHFJLIRLIQ@UMQMLMKHONIPPNPNKLOQEIDQMDLQOJPJQLLJPGIJNLJLRMDTOJHJNIHLNDKEPINUDIOFLIQPHILQMMMRHTRMHRPOLMIOHQGLPQORMLJGKNONJTQRLPMLQHLMLKMSGKLNLPMOLTSGLPIIHIbVV[V]XSZ_\Ub`UZLNDCINEKJDOVJNLBWSCCLJSYRDDEY^ZWKNLGIMNGLG?JJKPPKTKKMLIKMNQJNNUNPLKNLMKFLMHIQLMEGRKLEKIHILKCIKLLKKVMOIJKNHVFEMIFKLPKMHMKMKTKPQNNMLSFFHMQOMMMPJDTKJPQHFOUIOKMINOEDMHVMLFKHNMHQLLLLIKOPOOMMLF[QQOKSSQOQWPLHQKNLOKKLRNPITLKNMKINMHPNLNKPOHMKNPIMJOT_Z`]W^ZZae]\fbUXG@FEIQGUKIKNLNLJQZHJOJ[MSOJEZWY[PNNNKOJLNKLSMIIPHQOMRMRINPRLQKKPNLJJOHSIENGNLDJFQGIHCJGBEEININGMGMMIHGKINPNSPIFPMJHGLJNHPOVNKLRIKMIPPKMLIMPNPHLKFILOJIMLJLQMQEOPNIMQKJNSIRNNBLRGNDUQKRQULPMPIHJKTJMQKHLWIOLOMKMNSRLNOQQILQMOONLFQLNQKGPKCLKMLHOK`d[Z`\X_ajW]g[^[DPRNWbZRPCAHKIPQTPHGIGLKHK=IZUYRNMLPOLKQICCPGRNMLKKRQRUNHMQLPLNJPLRLOJOJNILJGJKBI@FEHLEHMLFGPMJKKMCJJNHFHVOILQMINMKGNSOOMSHNHOHNFPKHPJPIPMSORSOEMSJGJHOJNHLLSPQRMMMLHIRGLMIIRJNKMRMNPKHRMPOJSHSJQNPLFKKQQMSSQOMGNOVMNPJOUMMLFGIOQLHGJNFQNQJLQRMOWcWSc]\[`bNRR\YcTTJPPRSJM>C@OMQPR[MVDQMHDFQJbWRMIGSPKFKKJNHSHKRQPRNKQNGOJJRXXJPONSLOGINLNLJLJKNHHJOEIDPOHCFNKKNMJKIEMDCMNGPKMHPOMTIFFGLSJKPSKHNNMLQMJOPJDIGTMLPNGNLLKMIKMMCHGLSILOINKSVNIKTNTVKLIOJLSQQSALNLHRWSROOLIPKMTMNOMINLOLMQKNKSVMUJNKOSHSQBMFMPSHQNPMPJLIGEMRKLW]QRT[WRDLKQKDFIE6?B?NCFVXYRFPUUPVYY[aWWPJIJNPOSCRJOQNNQMRPPQQRKMNPMTLUJLPMSTQOKURQIKJKKPGIFEFMJNBGIKJJNLPNHQJFKKJNKKJIFSOOTLLMFNIMIIIKJIFQOPPHJRLNTJMOPINODOMDJQOLNMENMKLRLILJRNAPQOPQJLHPIWQPSJPPHOKJPUNHFEIIKKMOISIJPMQKJKKMIVMKPIPTSPKJKFMQGDLMQPOFOOKIFQQHOWXQNSPPNEJLQPPPR@>2?MNA?HZ^VJCGOQ\JRUYRRKUROJGNNONMKILMSJOOJLJKPSSUNRQISJQNKPOKKKKOMSUIKKGGJELPNKFHSHIQKHHIRLLKSKLNLPKMKNBMHVRREHKLQPMLLILNTJSTHPHPSIOHSKTKONMLQRPFIOPILPIIK[RPJMLQMHOPFRRSOIOOTPFLTQLMMSKQPQSOGKKMMRQQHNQGMQLTNQNLRRLNSGOPIPJJJMFHHFNLNPTLEPC8@^Z[NXRQHF]RSZPST<D39CRGLERXZSSWNUV]YZ_SQOMFKUPNKPTJNHRSNSKXQKXNTUORXRUVPPQJQSUKPILQKJJPGECHLJEKCJNLNMNPQNCOKLCMFGLQFOPSLNTPNLVPIRKHEMNGLPJDRLPNMMLQQRLVMPLGMOJCKMLWTVLGHJNKKOQLLFQIOPNKLTNJJQIKPKLLRKNLKMVQRRKHSEDROHHMJPKOSGJONMKMOMOYJLGKJJURLHNJGDMRIQJGJJLF>R_MIHGTH:EMOSWQOHA=BLKPLOKZ_MNMPW_[YN\TROSPOOKKNKJTPLQJQUNLZQRVPVOPTSMTTTRIVVQTJKIIRQJHNDNFKPMKJRPHLQFPKOIPEDLMPOGKKHOJMONKRPKONJLJKLNJMMFSMBWQIUNRMONRMNTOGRRNMSKVJSNUTSHKMTNILJTORWMJKRKSXJSPHGOLKMQKMJOJSIQQHLJPMHJPPPNLURJLPNJIQOKMRNOITJMKOOKFOMKQL\V`XY[RVGCOEDDB9/04:=BJIUTEMOQUZ`ZXVNJQMPID:F?LOEIOEJMDIEPIJJKNSSNPMOPPPRKYRURVLOISOURJMMLILHONLQIQLJKKHSHLFXNKMTJFKMKOMLQGMMMIRCQILHSDHFNLKKKLHSPOPQNIOIMQPRSLQNKTPMMROMRPKPLONLKPQRSILEQPOONTISTKKPNGMRKGLJQUGKSPJVQLQOPVQRLPKPNMOLOFGQLFGLPWDJSKGPQPQDOFKQILQVh[_`dXTJHKOC<>=<-13A7COTUPONPc`_]_ZFFOQJCE<@7FFJLMDVMOHJJQOMTPRRTUQUPPRWQURVPORLVQQZGJLTNPQOJJOLOSMJKMMI@GKMGONPMQGKFJIHOIPKGRIFLLLLPLMUPDKQJKQQONKPOHSKOLNOONTORLSNMLMOPIPHIQMMPPPUPKISJHMPLZPLNIOJKSOJQUMORKMUQJNJTNLSPLRMFGQINTGGMSHLPLHOJORNQSNFRBKEPFOKFKKUNOTdbR[F7>>B:1B:998DHFISWVNKMX_RSSWBKVVEFIJ<GCBGMIMNEFHJJUIRPNTLMPPUVOOPWKUTSSOROLROSKHNSKJCLQLMJLLNDRIJPJJISLENCQRGIPFKHRTQJLKONJMPLHNKRFLMIINJMNLNJRQHRTKNNSTQTMPJWRLOQQKQHMNPRWRQMSJOLLENROJKGMRMLNGQOUMTRMTKQNMTGILMSRMIKHOFUMOKMPJJNLWTQPOLKNRNDJPIJKEFJSL\XNUh`[TEA@CB;7>75;CA<ESVOOGJNRWON^]BHUNC?AAD<DEHIQKMFKSQJLOQQJOLUOTYVWRQXXPUVSUQPMQSNQRRQKPUPLLKHMIQLSMDJHMNMMIVLEPQHOHUJHSOJHJMOHJKMNLILSGQKOOIHQNNQNWLNPVMOMQSOQQHSTTTQKTPIQKLQOOOUSUQWOINESRRGHJQNRJOQRKPKSRNJPHGLQQHUORNHTPLUKSOONSGGSJMRS<GPNMONKPPQKPKQNO[X][[XRVCI6=7>G<DFGC>67CHY_OX[RYOPWMBHGHPPKJECFGHDKOMDIOLGMWOTOULUYMNTIUNQVQQNPPTNLQPSSQOJPQNOTUJMLUSKJIOQHJHJPGNQKQRQNTIIKTTJNELMRHNMSNMHOLPMGSNRIJLRGSWOEMKRLTPVPOWNNOPPLUNMNPQMOUMSIMQNOPQOKRSGOLSNLQNOOSFPRVKKOPONNNQNSLOMLMRPIKUNIPPMNGNTIIPPIKILROOQLKDMKRdY[`fWYVC>34:?CJ>IJD51;4IWU_aNPWUSWWFGJFMVHMCM?QWNIFQONJNJGNLTMRTMQQTZZPKP]YOSQXOTOXLJONMOKSOMLNNLKONJNMNELIFFOKLTJJLOMKILJEQLKKLNMLLMGJDPLQGLJNMPSLKNNTPXONPRIOTPROHPKTPUPHTPUIRRXOQQRMRPRMLQMLQIKIEMPLNJTRNORKOSLNQKIJIOFUPPNMMJMONHPOOMOPJJPOMLLJKJFMONKKPKHJgXRWU\\Y:3<5H?=CGF>6<5/8FJQRWL\S\[\`HBPNKGNNJ<DHOMKJMCMPRWOKPOSNWQNQLOQUQ[TQIOTQRWTSLQVNOMLRONFNMJFMLOPIOVIDJRMPNKHMNJSBQSHIKMLIFJOLFJKIJMOIOKKKKOROWTMSNLMKROTILWQSUPWVWSQPTOPNNUOQMMHNNMPJSNKSSKJKUPLWRJKNEOWNVLQNMKOLOMOPKJPNKNLSOKMSJLMLGRNLOLNNFINMKIMILOJKa[QScT`P@9@@FJ>B=>A76@5=LKWQOTVYSQW\RKHSSOONK>>JKOGKSMMIROSUMUQJKQZXPTRRQTRR[QMQTSMOMLOSJJFFJNMPFINNKOHPHEMLLILOMNMNNORHNGDHEKEISHKHDJIMHTOFNFIRQIUOONNXTQXOOJPSIOMMOOTOWRQNKPLPLOHJEROMPNTJNOIOTHNKSNNSKITPIQLRNNIOPLNRQLLHKQKLONKHPJPLMJTSQNHRNQQKRRQJ