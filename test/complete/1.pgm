P5
160 128
255
\Z\POHNO>CRNWLSYR\VFBPYTUYJL[cba[[RKKFJJUW\afbdb\X]^_aYWTQLKOMOMIIEFBCJEJMMQOPQQRTPSONLLNQMLNQUQQRNRNRQLPMLMHKPILJOILHHJGLGGKFHNKFKIKKIMORPMQQSSOPROQSMOGMOOLKJNUVTRHGJKGMUSZS^ZUQJRHQ\WUYPSZea`_^VSPLHNRS]bad`bZX[Y]a]WRNPKNNNJKGJFCEHHKMPOMSMORUSKJMLPLKMLUPSRPQTQQMNMOKMKKOMMLLINGNLNFJEHHGLJLKKGKLLJKQLQRNNTRRRPROOHNOPNLMLLQNROECADNWNRZUc[VUSKKQPNYSVPX``bb^YSPNMNPWZ\_ee]\WYW\]XVVRTQRPKQLKHHHEDJMMNOPPMQPPNNMPJKMMNORLRSQNTPPMLLLONMINJLPKLMLJLFKLGLLLMHJIJMMKMLOQTLNSRMSUOTNMNNPONNKKNIMNOPHAA@QTQScZ^_RPNIHMMPTWSTVY^][YTRTNKKTWZZ_bc_]RTXXY[URRNUUSPOMIIEGIOJNMNNQQOOMONKKPONOLMONOPSRQQQOOQOOMPNLMNNLKLMKMIKLKJILJHIILNMLMMOQPNRTQRSSPOTOQOPJMMMKLOKIINORNMLQMNK_]\dPEY[LLWZWVSNSVXTOOPNLJGIPTTZa^Z^ZXWQXZUXPUPSWWPMNLHHJKHLLMROPQNQMJPSMOMMMONPNNQPORMSTQMROLPMJMKPIHKNHIGHMKJILGLNKILOMKTNPSPSOSSOQQRNPNNLPNLMQOLMFMJPRONTNHFSabSYOCQVNIVYTOPR[UXOHLNGIGIKRPSWW\[\TWTXSSSTRWOVWRUROLMJLLNKLONPOLLJPOHLLMNPLKKKMQQSMPSPRNSOPOQNLNQMNJPHKHIIJJLJHLJLLMNJLMNQSORTOTRSRSPQPPNQPMNMOMNODIHFMLEIIINWbaU[VMQPPMWTQKMR]ZVMGILKJHKLQPSQQWXZVTRVSQQTQSRXYUVQPMJLLLLKOMOQONJJRNOKNMPLNOLNOONRSQRRSQPMQOORNLPKOOKKJKILFNNJLLKNLOOMNQOPPSUWUTRRRUOOSSOPLMLLONLO?B@BGJGNPOUU]ZUWXWRPXPSOPQPTY]XQKLVSLMLHLOKOOQOSRQOROPQSRSRWYWWSTMMPRMNRQMPOPNMLKKJOIMKKNONLKOOOPPPOPPOMOSMQLPNOMQOHLKIJGJINMHOMMMNQORQNSUUNTOPRPQROOPONMMNJMPMN>@;;KKEJWURYPRIIKSZeXQW_fffc``\Y[WXXVSOMNHLJLLOLLNKLLJPORUXXZWWZVTTQUMMPPRPKNNKKHLLJKKLLNNLNNMNPNRQTSTUSSNSQNRMMMPOLKKNLMKMGMMLKMOLPQQRPVPSTRPSVUVOTNPOPPNNMIMJN;;?>HGDLZ_Z]YRHOKRZbaWZbgrnnfcbc[Y[YWXWQLCFHELKLIGHIIKLOQSUX]Z[WVVUPUUTROPQQMLJJHJKKLKKKLLOMQPMROOSSTUQTPTNQPPPPNLMNKMKILHKGMLPIOQPSPMPQQSUSVXTRPPQRNRPMLPQPNLMKCDDBEFHR_^Y[^PIV]ZZX_\_henifbfecYSOUS[XVOKGFEFHIGCFFEFFJOUZ\\[\XWWXWVUTRSRPQMNJKIGHILJKIONMLJMQKPRUQVRTSTRNOUTPUOROKMONLIPNJLONPOMNRNPTSORVVRQRVMTSUOUQQPNNPPPNLBEHFGLHO]Y[SZOLS``\VY[_gdehjfdgaUNKNRUSSTMLIEHFIHHEHGEHMP[WZ_^\YZWYVVVVOOTRRMNKKJNJLLGKNKNPHMLPNMONVUSSRUSTVUPOLOOJNMPIINLLMKMKRQNRSURRTURUTWTVQSTRSSTSQROPOOMOM<ADAJLFK[[WZjjgh\]NQWVMSmnmldga]ODBDMPQPLLKLFGGHHEGHBHLJUYX[ZZZ[ZUUXURURVQRRSQQNIIGKGMILJLNONPONNONSNSURXVVTQORPMMOMNMLOJQJJNPNQKOSPQRVSRSUTTSVRSTMTRPOTQPNPPPMO:<>BIHBHWZY[g`da^fYVVWIMglkce^ZVK>=AJQLOPNKJMJILHIKGFHJOST[]YXZWVYZTUTSSSUQQRONRJHMIJIGIFGMNMLPNNPSQPOUTXRRPSOQOQOOOLMPJFHPLNLRPPSPSSUSTSVTRTQTPUURSPPSUONOOQMKP><@@ACCJVZf`VQ[`Z[QYXVLI^c^fa`ZUH<=BKQROOIOONNNKIKJLLNMQVVYX\VWW]XWTRTURSRRRTOMOMMGMKLGJNKMKLLMJOSQQSROVTTUSSPJNSKPJLMGNKMQPMONOPQTQSUWUVUWTSRSTWSSSSSTONPRKPONJEBDHGCHMSbdbXVZ[UZLTPWUQa`Vb]YVSKDEANTTSRPQROTMLNNOUPPSVTTVWURRURWVVSTSQURQURRROMKMLHKKHJKMMKLNMRQNNMOQQQTUUPPPQNMPJMJMMNMPKLLROOQPORSOUVTWTSPUTQTSTMRORSRQQPNMRQRSPNOJMX`[WRTPZXMORNZ\V_[UTPRSPOIGOU\\UURRRTTMSRVWYZWZVPWWQUQRRVTWTTTTUUTQTQUPOOLLIIJHKJLNPLLPLONKROLOPPSRSQOPPMONKPNQNLJLPSQQTQPRQSSQRUUWTSPUQSRQQQMOOSPMPOTPPUYSTKKPOXXV\[WROTSMRS[cb\TSKKNSRTOKP[``_[RPRUTVWXZ[^_ZZXTTROPNPRSRVSVRWURUUTPSPOONJKJHJLLKLKPJMNJMKPPOROMPOPPQQNMLRNNPONNPRLPOOOPQQQTQUTRTQURTQTSUQPPNPMPNOTROMSUUXSKPYWac^_VWVTHRN[]]^`\YTOJMLMUUNTSa^bXUQQYUX\]_^__b^YRTOKMLPPOQTXTYRVSVSTQZOOOOMIKMMJMKLQLOOLMNNRKNPQNRQOMNMPMMPNSOPMNPOPPOMQPSVQSPOTRSUVORUTQORQPPRPNPLPONQQVTSSOVWaecY[YRRWOTRRZXRXWXWPQLLMNTRQST\Z\YVTTY[^\aae^`ZWSMIIMKNROQUUTVVUQTUXSTPMOJJIMLGLKMMQONLLOLKKKPMOOMLMMOKNQPPMRPMSNRMNUQQQSPRPROQSPOSQUQOQUOQRPPNNPOURPRNPVUSQMJRY_b[ZTTZS[b^UOFBEMKPLQTULOTSOLNTWY^ZZ\Z[^^`c``\YTQLKMMLMSTQSUWVXTTRSTVRPOKOLHKGLKOOONQMONOLMLOMPJNMMKPJLILMMORSJMQOQPRRQOTMQRSQTPNOTPNMSRMRQQQNQONPOPLMQNUTQNJIMU`a[WMP]UYf]aKPHFEJQKQURQNPUQLIMOV]cb\bb_aacc\^]SNJGLJMOOPRXXXYWVUUWUQNNKOMLIIGJKMOOMPORPLRNMNKQMHPNMLLMPNNPOPOTPNPTQQOSPRRKSQPMPRPQNTUOOOQORROOMKMMOPNOPMNMJJIPS`_aeYYY]^[ZZ]YQTKOOLQVMNJMQNLHLPZb``_^a___baa\[QNOJLLOOTRSVVXWUWXVTSPPONMNGGKKIMLPNSMLQLMNJNKOLNJIQJKNKJOPQMVQSRQURPQSRPPRQQROQMOPOQSNRNNNOPQNPRONOSOOQLKJLHMOGMS]eb\U[\XV[T`XVYOQPLRTQNJKKMFFHQW_cafadeaa^^__XTRSMNPORSYZWXYW]ZWURPRPLKNIKFHKNLOKSOPIOMNOPKLKKNNKLMLKHOLNMNNTRVRQSWRNOLPOTPNONQNQUSOPSNRNQMPPMLMPNPPJMOEGGIQPU\OPVPSSQVX\[YXZ_^[UNUT\[RMKKJHHGMZaihefda^]aa^\YVNQPQTZVXZY[[XY[VWYRPNNMHLFLJNJLNORRSQSNNLKNNKLNJLLNHJMNONOOOQSRRYPQTSOMMQNORMPMQNQNNROOOQRONORNLNPONONNPCADKUS[]RVTRVYWR^`_V\^]ZYWUW^\XTNKEEDHDL_emkhfdc^^^_\ZWRVRWX\XYYX\[W[]YWVTMQPNMKLKIMIINMPPPRTRQOQTQPMPNPKLLFJLNMMROPPQQTSRTRORRSOROLQPORNPSPMOPRNMNLMNMNNLRKNLMK?A@FKTTZROOKRSVUVVZ_ZVQJHLKQX\VYUODBCCDO]fjigg`]]\a][\UXXYXX\[_`_\XV[\YUQRRNLLIIHGKKJLLNPPPQPPRRSQMPPLNOLHGGMJJOMRORUQQVTRSOORUNPMQLPPNLLLMMORLNMMMOOJMPKKMJMMMQAC@DIRWWHIHNX[YMLM\YSKKKKGFCQWVUOFEACCEJW`ab_a[[XXW[XYYYVZX[]]]^[YX\UXWWVQNOLOJKFHJKKKOPRNQTURRQPQOOKMJMLJGLKJKMORPPSTQTSSSRSOSNSQNNOMOQPNQRLNNPNMNMKOMKKKNPOOPQQPKJGGNOJCPPUREEWUSREENQOLKMHMSOJCCCAEJLW[XZW[ZYWUUTYSYXZZ\V]ZZ[\XYYY[TURROQTJNKGGLNFKNOOUURVUQPPPNLNNMMOLNIJMLLNMPNQSQTVUWXQRPMTQJMSNONPMPQPNPKLOILLMMJNPNLPMPNWZPRMIQTE?NWVQFCRXQR=ERVRPLMOEOMFECHHLKSZUTXXYYVRSSQXY\[a^^^[ZXZWU[XUVXTQPROPNJNLLMOINNMQTTUQQQQSTPOSPNOPILFIMLOPNNSQTQWUUXRTPSWSQPPPLNPMLNMMNPRNKLKNLNNLNKLMKML]\YUSJOMB@?GOE>FUYNODARNJGINMFGLKILIJLSSUVXWUUYSRPNRSWY\[]Z[WZWWUSSVUWXYUVNPMROOMQKPMQQUQUOTSRRROQSRPNOMOLFINKLMPPSTTTUSXTTTOWQVTQPROLPQNNOLNKNNNPNNOHLMLKIIOMNLc]UTPQURFADF??CDRZSOECJLLJIIHJIKMMLLIPRRWVWVYYUOOMMLTVZ]]Z_W[WTVSTVWQWWUUTQSRLMPNNJONTMTSRSTPPSQTOQRMPQIOMMJLNLORQOPSWRTSUTWRTTOTPPPOSLMMMQPQLPNMLLLLGMLOKIIOKINa[]TLJMKLIA<<EE:PTWKPJYUJNIGLGKPFFCDJNPRSRTWYXSSOOLPSNU\[]^[WTTQUQXUYTXVTTPNLPLQLLNPSOSRVQUPPMUQUUPNPOQRMPLMMINOPQPQUSUXYSTVRQSTSSPOQPNONPLNMNKNNPQKKLLLMJIGKHKJX\YUIINKLIAA;DA7PYXNLJSXNLGGGGMQECBCIJLPRRSTUVXRUOLNRSVU^^\[SQQTRTTUTVVWPOQNLKJLOLMQRRQRSQQOROQRQRUSNQOLKLNJOMJNRTNWSQTVWWTXYURSTUSPMPKPNMNPOLMMNLMNLJLKKILIKJKLVXWSGBHNLFHF9@HEQ]TSPOWXUPC>EJPKKD?DGKLLMQNTVUTSUOTPTUVVY\UWXTROSRSSTUVUNNQOONMMLMINQPWTUQSPQTQTTMSQOQOPNLJJNLJNPQUOSQSWTVTTUTRUQQQQMQMJPNNONNQMMNPNOIMHNMFMJKMGXTTMFDILG>JB=AKLUXMTMWOPROGBJMKHGHEHFGFGHNOPVTZWSRXVTYQXVW[ZTVTSSQOYYTTPQNMMHLJMJKNOSQRTRQRRPTMQRRRPOLQMMKPLNOMORQLTRUSWSWVVXUQTQTQNQRQNPPNMRQOJMOLINKMJJMKJIJMJPOOMI@BG@=CAACD@KCFJMQRQRSNBGIG@FIKLHDDDGQUUVSSY\UZYXXVTUZVWUTRRVVQRRTPJMLHIKLJIKKOMQPRUNUQQQOPQQSSSOPQQLMMNNKKMKSSNTWVSWTWRTPMRQONQKOOQQPPPMPMLPONNQMKMKLKGHJHHOMROIFED=@HHC@GGLFH@GNY\YNNCHHCBCIJHIDBCIQYOTTTW[[ZXYWUTUUSQVUSRQSSUSTLINLHIDEGGHLLMPRUUSOSQPMMMURRSONMOPMMNPKPPQSORSURTSSRTRRRROONRPOMMSQOSSNNNPMPJLNJJIHLLEKIKXT\ZPOJG<8DG?3F>BHDKW_\_SMOGGLGAFFJNLJGCNRUUSUW[VXWWVSWRZVUTVSTPPQQPQRLOHKHIHJDHJLKMNSPQSRRNLPMLKLRSNQMNOOOKJOLKNNOTSTRQRRRSTSPRTQQNPTRSQRWRNNOLNSPMNKIILLFIJIFJVT[\VQLF?<<::3GIAIKJXe\YTNJHIFKILPPLLJIJLRSVQSX[VWXVQSSTXYWTSSOROQMNJOLNIJHMHKKJKLLPLOQRQNPLMMOMLPPPPQPNOKJOKMLLRQSPTPPUSORQPMNNOQPOOPMQRRRPQNPRMNPKKKKMLNGKLLHISQSOWPJFF??;?<EBMZXU\]Y[XOQLFEFLWY\XSRNKKORTROTTXTUTQUVSYWUSTUQURNMJIKKLLIILFDGKKJMNLNPNQPOMMLLLLLMLNMNMIJNJKMMJPPUQNQPSRQROOORPLQRNLOSOOOQONORKPQPNNKNLMLHKIHMIMKJPPTQHGHCB?DGBVXVWSX`YVRSREEEJY[]]SQSLLIQSOTUUPTOOSRTSXYWSTSSSOLLKKIIMNJLLRGMLFGLKNJOKIMJIMNKJMJKNNPLOLQLNMLPMLRRRPTRUNQQPOPNMMPMOPRNQNNLOKONNQOJMKJNKLKKLJIJHKEDJSURJEOJB<DAB^bb_c]^ZZVVQMG?NY^\YWUQSJOLJKRMRQMNPMPTTXVZZRTRPNLKHKNKKJMHLMGIJKIHILNMPLNKMJKLJMIJKLNMNPMLKOMOMROORPPSRRNSPSMOOOQNOMNLNOPQOMROPIMOMOOLMOLIJIHHIJDDCKPLIFC:ACBEIfe`Zac_Y]U[YPRHN]`[XWSSLMLMMQQRPONLLQNQRYTWRVWSQONMMLOJNPNPMLHJEIIIGJKKMMKHKKLNIPGMHMNFJLLLIMPQNLOOORSQOMNMLPQONOPMONMNONOMOOQJMSOMMNONMMKHKIIHLMRJCHNPK;78:HCKSdf]ST]UYV\ZZZ[PW^^`^\TONFKNNNUQPNJLLOMQQPSSNQSSRTNQJLLOLMOKQOPLIGJEGGKIJKIJLKKIKKKNMQQJQMNMJMLLPOMPROPUPSRORNOOMOQMQPMMMNMRJQQORNMPOMILHLJLHIIHJRMGFJJOK=586GKIK]cVTX[VVVRX]X]V[bed[XTOKIFLMTXTPLLKTONPOQOLNOPPKQLKNLPMRUTSNKMKHHFKGJGKKLLKKKMLLMKMJJJNKKIKMOPJPPPOMPNOMQQQOPKKPJQJNNOOMNONMPMPNNRQNPJLJIHIOMKIGMKJIAJMH7:EJSLCAR\[R\d^XPMLRVWZZ^ba]WRTNMFILRTSQQJOOUSRQPMLNPPOMPLONNPRTSSPSQKNIBIHFJIINJMHILNOOKNJIKLMPNLMPLMOJNMNPRQOOQNPPOQLMQPLLMLONRPMMPLMMONONKKJKJIHLHKIGJFLMKKLE=AGKPMHEMP[\\ZWVHNILRRVZZYZVQNOLKGFKPRSTURTVSTQPTNNJLLPPOPMPKPRQSROPRNMNHFIIHFKLIJLNJJMQQOOJPMMQJILNMNPKNTOOQOLPQNOSMMQOPOPOQOQNRNQPMPRNOPQRKMJOMKIOLKFJKGRPJJLGJUY]NCPUMS^^SSIVPMFGJJMSSSPLIEJMFGFFLOPRXXXYXVTTPPMINIONLOOMNOPMOQPRPMNNLKMIIJMKKKPSNOPOLMOQMHKPMNLOKQTQUMNRMQORTPSTMONNONLJRNOMRLLKJPQOMMNOIJLLJHKIMKIGKNNJHJHGR[ZWBGOTJUV]WPLJPVLJHGIJPPMHDEHEDDBABFMQYY^[ZXSTRNNJIJKJMNMNNJSPQTSTNRPPHHKHGIKLNMTOMONONONKRMOJOPNNLQQPPMOQNQOSOSOTPSRMRLKMPNLKPOJLMPMLMNLLJMLKKLJLKJKEVPKICCJORRJMCDVUMPTQRNHGTVMDCIIJKPLFAEIFEEE@DCHP[^c^^XTRSRMLLIKPOMNOMOLOOSSSRVTPOOMGKNKLQROOQNNORMTQNLMNOMMLOLKKMONONMOQTTPTQRRPQQOOOLKQKKKSNNMKKNLNNMOKJIMKJKJKSTQNCGOLPZOIFLNKVRMNJTQIIKG?CEFELPNHCCDIIGGEC?IOW[^]]VVTSSPJPQTNUOOPNLONNRRQTVVRMQOLKFOLPQLQRPTQNQQSNJNLNOOLPOORLQMRPRRSRTRRTSSROOMNKKKNORKMPKKPOOPMNLHKPLIMJILLRWZOLOPLY_[PFBZTVNUXLRWNB@B@?BGLPRRMIGJLJLGD@>GPZ\]_WWXWTRORRUQTVTUMOSNPPTUUWZTSRMJIKKOQOTOSVRSQRNPNOPJPJLNLPMNPPRQOQSRPSRSRTSQQMPNRPQMLMONJMLMGNNLNMKJNONNMMLMJVUY\RQHJ]_WOJNX\UXYPMSRN<=@A8@BMNRSMIHINOLGD@@IOW^[[XXSQQVTSVUWSWSSPRNQTTUVSWUWTRPPJHKPQRNPRSPTOQQOPLOPJOLQOPMOPONROQQQTQQQSQRUQSOORQNPQPMNLOLKMKMMLNKKKJLLILNKKPUSYKA@EPTcZKIUTILPJWV]XC==>>@EKSQQQKJKLNNJIFADIT\YVVTQTPQRPUTWXPUUOOOQTOTUWWSVRPMNNLMKOOQPUSNQMNLLLPKOMKNPPMOMRPOQQORSSSUTVVUUQUPOONNLOQMLMLKMLIKKOJONMLKLKKLMKMSRNCCEAMPVYKILTHJSQTZX]MF@ECBFFNWWTLIILOIJCAEHJQUTYQQMRMQOUTYSTSWVQPQRSPTRTWWSSQKPOKMLKNORUVOOPMOLRHOJONRMMNQOMQQPPQTTPTVRRSRTLQSVRLNLOQMLONNMLLNLMPGHKLJLKIHLHJOMGB@BEGIFBIKTXKUaYXWTSPRQLIGBGW_[WMKMKIHCEHGFKMUROPJGJMNLTOSURTTSPQTPRVSUSRSRQONOMMOPSPMRPORQNLOLKLMKOHNOMOKOPPTQNQOSUVUWWWYURSMQNMPJMMPLLMKLNOLMMKLLOHJMJKLNLNRMJB=AGNTGCNW`VHW[`VROMW[QNKG@GX^^YUQOHKDDGEGJMORNMHGIKLQMNPQRURRRQSNRQQRUPUQRNNJMKLNPOPRSPPNPMNKLNLOILOOLLTPNMUMPQQORVTSTSSUTPRRNOMPJNLNONMJLMKMNHLMKHMKLOOMKINMHEDC=@TZLM[`Z^VXghWWDLWXXRF@BJZa]YXQMFJEIGHJLMMLPJHJFMKKLIOOPSRNLPRRQRQNMNLOLOOLKKOPOPSPVNOROLPKJJGKLKTNNPPPOQOPPSRQORUTTXQSSQUQRSPNRRMLPLKMLKJJMJLOKKLOPIIMNGJIHEF@=CPNMO_\YPV^\d]RHGTTYPICIN]ZZYQKJHLMFIEILMKMKNKHGHJKJJIOTNPRPLPNTQQROLLOJMMKQLLRPONPPPQONKLNJKIKIKMNPKMNMQOOMONTUUUSSRURTRPQPQSNLNLOLLHKLJMNKLIMIQNKJJKJLNLKPOFA@EINI>PJFFKVQMXTJFBCJIIOMUTTQRTKJLMJIKFIIHIKLHIIHELFLIJPNMQOPNRRRMLOQMOMKJJKJKONOQQQQRPPPQKKIFJIMHKLOOIMMPOONROTNPQTRSUUWUORSSQSOOMMLMPJNIKLPJNNOLKNJOMJMJJQQOLIF>ILFDJFEFGSTSX^ME?AELMVVRSOTRPOGKIEGJGFFHJJKNLMJLJLMMMJMPOTPQQRRQMOPOFLIJGNHJOKNRPNOQKNMLLEHKLIJMNNKMONONRRQQMPPQQRRQTOVRSQSRPPOPPKNMIOLNLMKHPKKKNMMIMMLJUTUUQEEAFKLOJHG@RXMPWVQJHECIT`\ZVQTRNNJGHIGHHHHGHLLNOKKMPNOIKIKTROPSPPQMLNHKQILJMKINNOOMQLMMOMONMKLIJJLPONNKNRPPMPQPQOORTTTURRSTRPSTPRQQLPONMOOONNPLMLJJLIJKNJLNPXTSSKGJGGLMLN?ATXLV]VUTLL?FYcaWSQTWPMKMHEJGHJGHMPPOMOLLPOMNKLPQMTMRNPOMOLQMLLLMIKKMOJKPQKQQQNNPLLKLKNLKOOORMMPMRUUPORQQUTTTUPSROQQPOOROMOQLOPJROPNOMKLOJMLJNLOMRMOQNOMPSOQNRNNQRQPPONPQRMLLVUXSRTQQNRLLOMJNLLKOPPNROLPQQNNONNNPPPNSNTOMNOQLMKMKPMKMNOOORPQRNNMQOLNLMLJLLNNMONONIQPRNPQRRSPPQSURMOOSPQNNNNNOPOPMMNKOMPILOOGJLNKLSORPQRORRPNOQMSORNONRQRQQQNMLRPQNNORRPNRPLOOKMMONPONNPNQPOSOONPRNMPNPMRNQNMLOMHOMKQNOMRRPOOPQOKPPMNNPLNMORKPMPMNQOQOOROQNTQTOSTNQPUNQRRNNPOPMPMQPNOLLNMPNOLJOJPOQROSQNMPKNQPNQKORNQOPSMLPSMNPRQSOPPKOQNRNOPPQOONNTNQRORLPROONNPLPQPLMOTPPNRQNROOONPNPKPOQMPNRQNLMLOKNQNNLRMPMOPQOMPPTRSTNOSPSQOPPSONQPPPNQROQNNPOQLQLOPIJONMMNKMLPPQOQOPOPNTQOPLSNRNNOQSQOORPQMLMPTNOQQPQSONMNQPMPQUKTORNQSQOQNSQPPLORMQPQONPOQMPOSMOPPRPQOUMQONRNNQRONONNPQNMQQPOPPMQOOTRQNQOPPPQOQNJKMSOSQPPQLPNQNOMLLOLMMOOOLMPPORQOPSQQRORRMSPNTOPOMQNQNRQPPQRQPPRPMNOTQPONRMSUNLPNPPPPTTRQSMQRMRPKQNNRRSOPKMNUNONONQPOROSRNPPQNPMMPPLPOQQTPNSRPPRTUPRVPPRUNPQISNONMNSPUQPNPLQONQOKMMOMPNMLLNPRSPTQKNQNRPPQQMNRSORPVPRMPORRONOPORQOPNMQOPPPNOMTOSRPOOQPSSNRPUMSRPSOOQMQQNNOQTPTPPQPONLQOOPPKMQPOKNKNQOLPRMPPPOQOMQPOMPOPRNLNTOOMPOOQPORNNNPOOPPROQPROMNLPPOQQPOPNOQPPRNSRTPPSORRNOOVNQORMNMROPQQQTPPTNOOQPRSNQPONMQLPPOSRRMOPQOQOOOMRPKPQPQNPNRNPPPQRQQQQOQOPNORNNTQLPOORNNLQOPQOPQPQRSSPQPPNPQTPSOQPPPQQSNPLLOPRNNNNPOLOMPMRSSSPQNTKPRPRQOPQPRJNPTQUQSSPOQRPOPRLRTRPPONOMNOSQSOPOLQMOONQNQNORQQNPOMJPTPPOOPNONPSOOMOQMNNNPSMQMQOPPMNPMPRPOMTPPQOOPOMQRQOORLQQTNQONQPNPPPNOOMPPTOPTLOPNQQPNOQOMMULOMOOPSQQRQMRNQQONRMRQRORNPOORONOTQPRSOQPQNMSMNRRROQQQROOQQOROORQTNPNOOPMRSQNPPQROPMNNOQPORORNRMMKRROOOMQQRTSOOPPOOROQSRSOOQPQQTQPRQPONQPQLOOOOOLOMNPQQPSPPQOQSQPPOOLOPQPOQOQNQOTQMNQPOONTQQSNMRKPNUTSNORNMMQROOPOSOOOPQNNMNQPPQMNOROPNMPSPMSMNPNQNMPOOSMPONNOQRRSQPMQPRROPNMONPNRNQNONPNOROQNPOOMPNPMSLPMONRMSSMQNUOMQLMPPQNPQPOSPPNQPQOMQMROOMOQQNOSQQOPQLLPTORNPNQQMLVMNRORPNPOQOPPRPOOPPNQMOOOSQPNOOQTTQQQNNOQQLOOOOPWSPKQNTNNTMQMTNQQQRPQQNQQRNMPQQQROSRSQNRPPPOONOQPQQOOPPONTNQQPOSNOPMPPQRLOOORRSPPROSPRTMONNSOORPOOPPQQPQSQNQMQNLRPRRQPONRPQPMPRORNPPOKNPJVOLPQPPRNPPPRPLPPRSNOOPQOPOORRPQOORPNQQQSQSPQKQSPSPRNPUMNSNOOOQQNPOPPRQUPOPOMQPPQQOLOQRMLQOMPNQQNQPORQQOONOPSPRSQPPPROQOKMPNOPPPRQPNMNONQNPQPPMPONQQRPPLNPQRRSSTQNQMLQNQNSRNRNORQNRMOOMNRMTQTMQQRPLNRPOTNPPRLQROQPLRSPNRNPPSLPQPNOTLKPNPQPPPOONQMPMPQMRPMPRPMQORNPPQNNSLSNPMPOPOPOQOSTSQRVRRRSSMORSSRRSNOPOOSSNSNPNSQMPPPMNRLONSOSOPMPOSQRRQMPOROORTNQPKSRPOPRPQOTONQPQTLSQPKRPRLNPQNPOONSOPPPTORRPTLPPQPQSQSONOQQPNQNOPPOMORPQQOQMRQNUPROPNOMTTTOQPNPPRLQPPTNQLRQRQPOPSMQQROPNNQOROOQSNRQPOOPQPNPNRQPRSPPPOQNORQRNQPNQOWPONONOQQPPORPPLQORORPOQQNNPNURSNOOQPNPNNQNOPOOSPNPRPPNRQQPQRKNPOSQQPOPPOKRNQQSPUOMQQRPTPSPTNRROMPNPMQRLPORRRSONRRONMQPPQOPPPPPROQQRPRPQNQSOPONPORQPMOROQQPRSOPRPQQRTPSPKQPSSQQOQMRQTRQPQLPTNPQQLNPRPMQOPOOOORLOSNPNNOMRNSRPNROQQNQOQQOOOLQRPOLOPOOQRQLPOSOPRSOPPOVQMONOMNPSSRPRSPOROPQLMMNQRRQQQQQOPRQLQNQOQSPOPRSQNSRMQOMOPPPPPNSMPPQPMQOPMSSOPQOPQPRUOOSOTSQOOQOQOQQPQLONNORRPONSKQPSQRQRPMOPTNONRPNPRQOSSRUROMQPMOSRPRPONOTOSONOQOMOPQPNPOQPUTNSQOPQMPPNOQOMRNRPSNMMQQPSQQOQMPPNNQSNNRRQPOPQSTLOPPPPPNPUPQQNNMORLQQPQONTPPOQONMORPNOQPMLOPQQOPQPSOQNONSMPVPTQNPQRORRPMNPNPOPTMLQOQQOQMTMQQORLOOROSTPMNPPNQMORPPSNNORQNQQMPJORSPQPQQOMPNLPNOPNOROORNQQRQNPOSNSORQPOLOMPPQRRMOOOQSLSRNNOLRNPPPNNPPONPNRORQRPRNOSQPPNQLRPRONRONQOOTOOPNROTPSNOPOOPPNQQPOOQOSMRRRNOPMQLRNPSSROLSQURRTOOSSQNNQQTRPRNNTPNKRPORQNSPOPOPMTOQRNRSPOORJNMRNPPQQMPQPPQNLPQQPRORONMSNRNPPNPMNQTOSSPRQSQTQSPPRNPPPOROOONTRPQRONOONPSLPTQOSKOOQQPMSQPPOTPQMRRTPNPRNOSNNQPOMPPNOSOOOPLPNOQRMQPNONNPONPQRQRPQOQMRQRTQQNPPRRNOPSQOMSNQPQOLOMOPRTOQORQQLPNONQQORPPMNONQRNOOQPOPQQOMSRSPPQPQPPRLMOOPPQQOQQOMPQSNSPOOTNNOOSNPQNOOPPTQSPQSOROPROPRNNSNNQSPSPNNPSTRQQMRNPPMMMPORSPMRONQROOMQRQORPPNRMQRSRKONRSNNPTPRQNPSLMOOPNPPMLONQQRMRMPLQROQQPPTQPSRROTRRNPPPPRMQPORPRNPQTNQOQPPMQSRQPPOLOOKKQQOQSLSOPOOPRPPQRNMPRRMQOSQSRNLPRLUQRQROOPNOSKTNQPQOPNOPNPPQORPNPQQQORPOOQOQRORPQWRQPNLOKLOOTQQQRPVNQQSLQPROSROPOOQPQQRMQQQOOORQOPQPPLPMQPNMTOOMKOQRMQQPPPOQRPNOSQRRQOQRUMNRPROPSLNMQOQPQQPQOMLOPRSQPRMPRRQQTRQQQPNRQQLQSPPPRPSQUSQPOQMPQNOPPOPSPOPQMPPORSQRRQPPPNQQOOOQRROLOMQQNPNPPMPPORONTONPNPPQPPMMQNQQRQQNOQSSOPMNTNTPSQRSNNQRPRQOOOPRMMORNQPPOQSTRQMOMOQPOLPPMPOOOOQPPQQONURPQMOMQQNOQQPRNQROQNPOTVOSRRQSQPMRNQQNSNMMQOQOQNONSPROOQUPOQRQQMQPRQTOOOOOPONPUQNPPQONNQPNOOQQONRNQOSRQONTSOTKNQKOPSQOQQPQNMQQONOQSPRPNMNNQSQOPOPSPTORSPRSSPOPQPPSPNQROPQQLQLSLOTPPSQQPPJTPPRPPPOQPNSROPRPPIPLRSMPLOQSSOPQOOPOPRSNROSPNMPPOSQOMRPONOMPNSROSQRMOROSSNNLRORONUPOPNQONPROSMPSSPTRRRRSSPPOOPPRMPPOPQMNLQOQMPNRMOORMRONLQPOKNNQRQNNMNLMNQMPPNPPNPQQRMQROPMNPUQPQPLPOPLLPNRPPPPSQQOOOROPNMNONRRRSQQONOOPRRNOSOPOPQRRJOOOMROPMMQOONOTNPPMPOMOOPMMQQOQRQRSNROQPQMQQPQQMROPQJPQOPNNONQQMOSLORPNQQOUSTQRNRQRONLUQMLROSOMLUPQPRMPPQOQOPMQTQOQLQSSOQPQMQOSRQPNVRPURMPQRRMQSQPOONSMQPSQLPOQPSNSPRPQMPPROPMQQLPNPOPQRPNQPOONQMKQQSQOPOMSSQMPPONRNRPPOMQPQOQPRTRRQPQPPSQMMMQOPQQRQMPQQSQQLMSOPMPRQTSQTOLNRNKSQSPTTOPRPRRSPPRSQUQPRPONNPNPSQQKRSQRRTPMOPQPQTLPOOPOORQONQNMPQNONPTRPMRQTORNNRPQORROPROQQPQMORRRROQNRTNKMQONPNROMRNQQSNOKNMOOOQNMPOMPQQROPSQOQSTQPPRQPOQPNNTQQUPOQTPVMPOKVPNRPOSRTOOPLOOOONOPQSPMPPRLQQPRTQPROOMPQTPQOPSQQPOOPPLOPPPSPONQPQNNTROPROOQQNNRRRQRNORRMTSMQPPQQROQOTQQNQOVQNOPKQRQSQJQQLOQOORULOOLOOQQOSRSQTOONQQMRNMQRQONOONQQSPQSPPSPRORQQPPQPTRPQNPONPOOPPQPROPQPOPRPPPPOQRPRQRSQQNOPOPQPNRSMMQLMQQPOSTOQORTRQNSOMPPQPOSQRPNPQQPSOPOMSNRQOOQQPLQPRQMPMPPTPMOQSORPOPPQQNQPMOLRNSPOSQNTOQSWOOPSRSQPRQOOONRSOQOROQOOOQMNSQORPQSSSNPQOPPQRPPPQLOOLQROOPOQOOSTROPNOQOOOOTLOQQONNQQOQOQOQOPRPQPLOQPLRPPNPQORQQPNPORSROLMOPSNSNNPORMMONQNPMQUQPQLOQNTQMNNSOTTTRKPNQPQORRSPPQUNPMQRSQQMMNOPPQNPOTOOQQSSRPOPOQQRNLPOPRNPPLRQOQOPRMPRTRRMSNRQRNPPMNQQQQPNRQPONOQPRPRQTOPPNPQOQSNNQPPNRURPQNRRONOPQOQPNOMPRPQSSPLMQSPRQNRRSQNNOQOOQQNRQPMLSNPMRNPNNRMTKPRRNOONQQTOJPPMPSQSSOQPROLKRQUNNQQMNPPSPQSMPOPQNTPRPSNQQORMRPOSMPPRQMOPNLONQOLRQOOQOPLPRQQNOQMNRMRNPPQSRPPUQNOPPULRQRORNQROSNRNPMOONNRPSOPRMLQQQTQROPQROTPNRPLRTMRROPQUOLQLLQOMMOQNQRKOQQMQNNNPQQQMMQNMOQRNQQMNQONOQNNPOQQQSOPPNNPTNOTQQOTSQQNRNLMTONRPNNTLQPPPPOOTNORQOPSQORLUONNPSOOQPOPROTNPSQNONMQTSPROOPQRQONPNQQMNQNNPUNORLOPRRNONSUJQPNOPQONPNPOOOKPLPMUVPPNPRORSPONNNMQOTQPNQPQRPSNSROPLMQQRNOPNONSROQMRQTONQRQPMQNOPPNQPNSLUQOPNNNNQQNMPSPPQSQNLSQQLSPTQQQOOTTPQRPQONPSRQQOMRRMOPSQPOPTNTRQPSQOOMNQQLONNVRPRMORQOPRQLNQSOOPNOROOTQROURQOPPNNQOQNPOKQOMOOOQNNRNORNPQQQPQQQPQPRNPPOPONMQRQPPPOORQPPRMORQOSNPNPPPNMQQRNONSPNTPMQNPORRRMUQNRORMQNOOPMMRNMOQQNPRNPPNRPPOPQONOLRQPPQRNSRNQNSQKPQRNOSPPQNPRNNQNQNPNOSSOMRNRSQQKQQPPTNQSQOQRPPRSSNQLQTPORQOOSOPPQQRTRNNNONQRPROTOMOOQPNQOQNPTOMLNPMRQOOPOQPTQQPNOPQSOPOOPNTNOOROUROPRORROQSOOQPSNQPLOSOMUPNQQPOQNRRUSPMQPPTQPNONNQNPPONNSPQQPNOQNPQQONPLQNRTPQOOSQRPMQOQOOMPPPKPRPPQSRPOQPMOPNRRSOTORPMOOTRPQNNRPPNMQRPQRORQLPRQPQPMLSOTPPQONRPOPORQOQQNOQORRRNMOPQPLRPNPMPQLRPUQNQSONPPTQNRNNRRMQPQORSRPNRTRNOSRPOQQQOMPOPONQQQPQORTPQOROSOMSOONOMSOOQPOTRORRRNSPRQMPNPSPOSOLPPQNOOOOSOPONQPQQQOOQLMOQPTMOOTMRNQPPQRQSOMPQQPQRQOPPNPOPRQPPQPOPQQQRSOPPQROPPSRRORQSRSQPQNONORROLRRPMSRMRQPQNQRNMQPROORLLPPPPTNOPONPJNOOQOQPOPNOPLQMQQMSOSNOSSPNQNNROMNNPPNRNQQQMSPMQLPNQLMRQPOOLRMONQOQORQOOMQQPQPQQNMTORPMNRTRNOPKPRQLPPQRPOPQNQSRQORSOPQMOORROQRQPPQQPPKPQORQSNQQPTOPQKQOPTMNRMQSPPPQPPPRTNSPLRSRMQRRRNMNTMNPMPLPTPMSQPQPRPRKOPPPORPONIPPQONQQQPMONRNSOQOONPPRMNQRTOPMNRPNONONQPRNOQSONOMOPRQOQPMOOPQOSQTQSPPQPRNOMNOSPNPMLPOPQNORQNRNMQTTONONRQRPNOTROOOROOOSONSOQONNPPOSRONSQOOMMQRRNNOQOPQOSQPOPSNSQQOKOPMQQRNQORROSSOQPQOQPRPLPOOPPNRPOMPONNQSOSQNMPRPPNLNQQRSQOROSLPRNNTRMOLNRSPNPORQPNPORORRPQPORPPQRNQPNOOTOOPSQNNMLOKONPSMQSSPNNNNPSPQSPRSNLRQRLQQOQPPPNPSOQQQMTRPPRORPQNQNRRUQNNSMPNUMTPOQMOQQTUONPNNONSSRNQLONTOPRPPQQPNOQLPQOPOPNNQNPLSRNPTSTRPOONPTOPOLOPPPOKQRNQQRLRPQQSOQRPOPPRMPMRSQQQPNNRQPOOPRPQMRMUTPRMMQOQPMQLQNOMNOOQPQNOQQRQQQRNPQOPRTOOPQOQNPPRNROPPPRQQQPQPNOOQRRQOQRMTOQPNNPMRSOPQOMPRMPPPRPPSROOMRTPSQORONORQPOPROPQMOPOQNNMRPQQOMTSNRPKPPRTSQPPPNOPOMNPQNQMQNQTPROPTPROQQSPRMMPMRSPONPQTQLPMQNPLNPQPRSROQRRORLUNPOQMSNLRQOPTMPOOSOQPPPONQNPOOOPRPNQMPMRSOPQOPPMQSLRSKSNSRPMOPNOPQSSOOSQQSSTMNTVNNPRSPOSNRNQSOPLNSRPSQRMOSQOQRNRRQQQNTQPOPQMRPORPRRONPTRRMPOSQROPPNNMOSPQQROQQPOSOOPRPMOMNROOPOPMRNRQPRRPNQOQQQQSNRPSPSQSMOPNPPNOPQQTJNROSQPRNNMORQPTQOLOQNQNQNPPSMQPRPQNQQMOLPNUNOPONNPNQOPPOQLPQNRNQQNOTOOPPTPRPQNTOPQRNQMPMOLQPNSLOOOUNNNMPNNQPMPPOQPOPRPNPNPPRSQRSKQOWNQNOPNROROQOMQOQQOPLQPQPQOLPOJQPQRPQSOOTMPOOQQOPSPQPRMOPQRNRTPQSPRQQMNNOMQQRQSPPPQRPRORQQQPPTSPSQQPNQQQQRROONPRPLNPTORQOPRPRQOMPQPORQPNQPNMQPPPPPPPQLQNNSRPSRQUOQUPRQPOQQNSMNRRQPSQNNRORMNTQQMORMLSPSLSMQPQOOQQQQSPOPOOPQMPRQNPRSQPQQORNMNPNQORPNSNPOQQPPOTQQOOROMNMOOOOPQQPOPRSQQMNSOMQTPKQRQOPQPRORKRQMPPPSRPQPLOQTQQONMNPQPOMQNLTSPOMSKQPROROQPQOOPRSRPPNPOPLNTNNOOMPPOURQPMQLNNPOQQQPPQPTMSRPQOQKNQPQLRNROMNSQPPOQNRPQMOMQNQOKSPPOLQQTPQOOOQMQRQPQOQMOTOOPMLSORORRTPQNSORNQMONLONROPNRPRNPPQSPPSQPPONOQNSMSMNOPOLMQMSSOOTQORQPRNRRNNPPPMOQNSNTMNRORPOMPNQOMNNRPNNPOSNRTPTMPRSSSOPPQQROOKNQKPTMOPSPOLQRPOOSLLQQQQSQTRSRPOOLNRNRUOQPROPNPPONPPORSNMRRONROSQPTSQPQPONSRMQNPOONPPRTRQQMQSROQNOQONMMSQMPRMPQPRRPRNOORSPPSNOMQRNRMMSNPRQSPONKMPPRLPOROPRTRPRTQOOPOROPKQPQQTPNTNMSRNNOQOPPOQQNOOOTPQORRPSTOOPPTQQNOOQPPQMQPPPPORRQPSKPSPRQQQQTNRLPKOORPNNSPRMNNPLQNMRQNQNOPQRNRNPQRPONMNONONRPRPPRRONROPSOMOSOROORPQRNMTNORPPOQTPQPONQOQRRQPNMQRPRRSORSRQQPRPSOQQLSOQOPPTMNOQNMOOQNNSNPPOQQRQNNQRNRRQNMOMPLQQRPQOQMRRQSPNNUPLQNOQQPOMKORNNQLPQQMMQRUQMSPOPOQRQQRRPSOMNNSONRONQNMROROSTOPROOROMQOSSSQQPRSRPPSSQPPNOPQSSSMQQQNOQOPOQKROOSQONPNQRSROPOTQMRQPOQNQPPNULNNPRQMNPORMNQNPOQQOORQOMRSNROTOPPPNOPROOMSPNQNSMMQSQQOORMSPOOSTQSOMPNOQQQQLOSOOPQSROSLQPPONORROPQROLPRQROQPPPORMORPMOMOQQNNOPQPSRQTMMNOQPRQSPORRNOMSQQQNMRSQTPMNRONQQNQRQNPRMOSQPLRQNQQNPROQNNPQRONMRQQROQMNMOOTOOSNSNQMNTOQQNUMNRPQQPNNPSTPQPQSQOQROUSTNMSOOPNRTPNRQPQNRRQQNSQNMSQVPOQMQQSPPPQRMOMSOLQPSNQNLRPNOMKQQRMNROPPOSPSSNNSQQPLPOSPPORPKSQPSLLJNPPTRSQOQNROMQPMRSQONPQKSRRQRNLWLNMTONOQQQRPNQLOOSQRSMPRNSQPOPSPNPPNSPQPTOQPQOPUSQRQLMSNRLPNQOSROROQPPPSRQQMOPOPORLORRNTQTQPPNONSROOQQSSPRPNNPLMQMRNONSRPPRPPMQNQNPNPQOPTQOOPSOSPOPQPQONPNRPLQPPORNMQNSRQMRNQMNQNRPPOQQRNSQRSOQPNQOPRORPTQOPNPNMPPMRNQROSPUTSPNQRTQPQMPOPQNOOQOPQMOOUPNPQOQRQPMPPTNNQQQOORLROOPRPRTNUPOTPNPPLPQSONPQORORROOPLRPOOSNORLMRMPQNOORORQOPPRNNOPQRSNVSPROPQNTRMNQPNQOQPROOONLRRONOQTNPPQNPPPRQLPSOONQPMNROOSONTPQSORPOMNNRRTRQNNPSPQMPPNPPNQMQQQNSQPPRPPRRSRROORONSQMPRPNSRNPRPSNPLUQQNRQMRPONQMSNNROPROOOPKQPLRPNLTRQMPOSQVLRTNSPNNQQTPRQQRSQPPPQNQTRPSNNQOUROPPOPOORNOOOPRPRTRQPRNQQSSSOOOQNQNROPQNRPOTRRNSMOPPNNNQQQQNONMRQNPPNPPNOOQOSPKMPORNRLPQMONQQPOQOQPQRQNMMOQQORORJOUPPLPRQROQPQOOTNOQNRTPQQORSOOOOSMOPQSPKSLRPQQOPTNNQPOQNNLPUPPROMPQORNLSMUQORPSOMOQMMNTONSTOLQMNPPNPMTQLNIPPOOQPPMOOLOORQSQNSQNONQQNOOQNORMOJPMTOQRQPOMOMOPLQPORPOPRNPNNPOROLQPMMQTQQQQRONMMOOOPQQOQOSSQONONPQPQORM