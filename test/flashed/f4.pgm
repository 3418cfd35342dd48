P5
160 96
255
TSTSQPOSPPQRSYWQVUTYUUUSUTWZWW_YWYVQQSSPJLKLLMFMJNPX[][ZWSSX[[YXUTPPIKGLPRZVMPOSW[VWTVVQJMTTTSTRICD@@CFGJNNRd_WNKOAFTTMIDLOLOTYXQQHFJNPMPFBB=CLRKTSTSQKFDILMMQMJVUUQSNONTQNSUUSUYUPRSRSYXXY]ZZXZXTTURQSNMIGGKIKHIPPPX[[VVVUW^\[]XVOLDJHMOTSSQSPWYWXWVVSONPRVOQSMDFA?B<AHIKNOb^VQ[WFCMMICAILLVV\\[WJKLUPPIHD>>FKNLSVWVRNKELFNOMLKTTSQTTQSRSTPPVTUVRXPVTUXWZ[\[XZWZUSVTPRPPKJJHFHHJJOPVX][YZWXZ_YYVYQPMLHLPOPQNQUUWYXUZ]SUVPSOMLPPEDIF749BLJPUVVQ[P[HBGRZJDIILMV]_\ZRPRVUMHI?=@IFKNPNTRPRKKNMKNPKIVTWSRUTQSZTQTSUTSSUQQSUTXWWYYYVXSTWSTRPPJIILHMJKKLLPPSXY[Z[]]X]\XUUVTLROPLNQMOTTSPYZTTXWWPPMQNNQH>CC78?@NRNNVSWTWXFALOXIHHEIQNV[ZXQRVSNMPDHEGHEIMPOTNIJLMOMKKKJJQURSUSTSXRTSUVOTSVVSRU[WW\VVZYSUURRRTURQNNIGLHJLLLOPSVY\W^_da]^\UUSUVSUTQMNNPNQORRUVRTIONKOVVQXUMDMLD<:C\^LFJP\WTUUQECKGXXTUMGQRSMMFLOOMSUSSQLJQRYUTONLMQRRNKHIJVTTUVVTWURTOTVLQPXNQQRVUUVWYYYSQWVTTUSTNMJKQMOLNKLOPSPUZY^acdc`\\VUY\VWWNTKMPLLMPQTSPSPLHMMXZ[YWQLJQHC?@U\IHLGXZRNU\@ADFW_UTMQSOPQOCCKQUUZZXSQQTW[VSNKLMRSONGEIGUWVVVSUWVSQSUQSQQSUORPRYVZVVURRNPRRQPPTKQIMOQLLNKOOKPRSYYcadb^^\VTTXYZWXSSQPKFIKMTVPPPLKFKNSTYPHHJKKJH>@UUNFTSZUZSQVE=OLUZWSTTSLRVVNGHRWTTUTROQRZZ]TPKINNSNOHFFHUWTWUVUSZVUTUSPTQORNTRPSRVSRROLNNRLNOMLTOOQLFOIHLNNJKRTW\^ebaa_]YXV]TXTRROSQLNLPV\RQSOOIGMPTRUOFEDINNOA>NUQERT\\WVMUKELGPY\YXYQRW[^UKKVTORWVSSSTT\_^UPIOPSKJKFGDVVTSXYUTQUWTTRRTPSRNNRQNMOQLRKHHJMMOMPRUQKONLMKJIEIJNQSVX^c``^\[WYUXROMMSRUUQSLRWVULONNNMLPNUTTNG@FHGEJD=CKRSGSIW^d\HK@<V[\[`d[\UUUQQQWXQTSVRPSTY^__UNNNLQTOKJFFVTZWWTWQWWTTTROQUTUOQUSSQNOOMMMHKKMMNQQPOMNOHMKJIFHKJOOXY]]Za`][^XTRPFJJNVUORRTUXVPPOILKLGHGNUQOIB?DHJOF<AENLFDDT\dbJM:7U]_[hi`]ZUZQOPQQWZXWRQS\]b]a]VVQSSRNJLFDSSXRQSUYTUQVQTQURUPSVUSQOOJLKJKNOJHOKMPNLIJQGKIGJGHILNTVYY_\`__ZZVVMLHJKOWZZSRUUUYUNGGIJGCDGNQLKKB=AUVQNHATV@DDBOPaaYS?:[X^W_]`^ROSWQSSQXY\UUSXYY[caYSVQSSTPMGEFWTXWUUVVWTRPSRQRQPTURSPWQQKINLHMGNJMOPNMNLNNKJKIJCJHLOPTSV\][[]ZXUTRMNINV[XTPQMQTVRKFKKMGIEKIJIKMHACWZ_TLGPP@?LMIN]_VM@BWWSQ`___VQXUMKKMZ\[UUX[\_ZXYZ[ZZ`YTTIPLIQSRTVTSSQSQTSPQQVTQUXTUQOPNKNJNMNLJQSOOPMOHLOIGGHHDIINPUWUZa\YZYXXTSRNONTVZUVJNHMNMFDGJIHGMNRKEEKRRSYY]`ZTRRHI>BPQYSVNNHLKSY]`\ZPU]SGBDJXZ[[X]ba]UPW[[`^\][TMRLNTVTRTRSRUUURVTVWTVWXXZXUWQRNPNJKOLLNQOTOMSPJMMKJJEHNJMMQSX[[[Z\YWTUWUTVRWXYPOIDBKIEEEGGCINRRNFGJPW\Y]Z^`b_UZPJFEVQUTJNGOKJP\`_SSSUWWJDFKUW\ZV[`_XPORZ`db^ZYUPLTQSTTQOTTSSURRSQRSXTYX\YW[UTPLOLOPMNMSPTPUOOPPMMOGKJGLNKNPSZXZXYXTUPUUTYRXUWRNHJGEEHIEDBCHIKOOEB<FSY_\WX[YYdW[MJCJ]VZ]UPLQ]a`aVPIILPSNIGJSSTQWV[]XSOMT[a`]^YYUQTPVNURRQOPTQTPWSSRVUVZZ]XZWVUSSONOLMNOOSVSOSQQRNOKPMOKMMJNOSZXW]XWUSVWYY\[WTQJGAHHIIJKMIGIJNKKNNJFBL[b\VQUP]aQOKHBNMQbaZVOVW\]`RHFFGRKLNJQPQSSTVVXXUNIPY]]Z[XXVSSRTUSSQQRQQTUVVRSWUXTSX[ZZZWTQVPNTMOKQNNPTRRSTRQOOOLJIKKMNUUTXXUWSROPV[``]\XQHEB>EIPRVNPQWVRNVX][UKTWae\ZTZY[LPSKLN^TPKCPUOPIXZTLJHTWNLSXWXTOPTTWRQJHIPWXYYXWVSTUWWXTTTTSTQRVTTSVWVTVYX[\X\VUUTTVQSMMNPNPRTPROOPRNROMNKNJSQSYVVXTSQQPWX`bb]VLIB><AENZVX]Y]YURPXbbUVY[bb][a\[[LTZXPIaWXQHLXZJQSVOLGKTUJOWX\WQSRPSRQKCBCJSVTSTSRUWVXVRRSURVTQXTSUUWWUVXVY\_YYZVRTOROPOPNPQQRSQQPOSPRNNLKLMLPRTXYYUYWTSVWW_cg^UKIABDFLO[`[\]Y]WRQR[[XY]c\]a\eg][NU]WYQOMaaPDQ^WYPQCFKHMKNKUTWMMRUXQPJIHEEFNTOPRQTRVWTXPTQPQSQTTVYXVYWVXTZ[WZWYXURSQRPMMRLMRRPNQPTORQQQQPKLKPNQQV[XYYVROTXY\_`\RJILGHIPW\^bb_WWWWRVXZTVUWXZ]]_XTOQQRTNRQUVYNFZ[XSSI@>DKOQPNQUNJKHPSTPNKGDDHLOOLQSWSSPSWVTTRUSPVT\TXZ\UYXSWXXX[TUVUSVQSPTTQSQOSPRQKQONNRNOOLIJLMLSTUTRTPRUSXY\_XNLJGNOMUW`feb[WSRSTUXV[WZNJOMLOMSUGD?>SQ\YZZXQddIHNG??;E`cVUTTNLGB@HLTPJFBCLMOPSSYYTRQSTYPSQTRVTWWTX]YX[]YTWWVWWUSRTPRRQQVUNRNRTOPQSPLPQQQNMJLLJKVNPPTQSTSRV_]\XPLMOPQQV\]b]^WWTOPUW[[[ZUOOLFGAJPSME@>MNYYRSRZfeGOPJCD<G_]XV[YYUJC>>JTTOGEEGLOOV[X[WQMLKUUSVWPVQWXXZ]]ZXYWSVSUTSPTNSRVSSOKPPNPOQMPSQOPONNQPJLIILOKNMJOONRRTZYY]]RSOOMMMQX^^ZVXZXTOQSX\UVKGLOEOHMUSLO7AEHRRTRXXchUJPI6>?GQTUXaabXLB??MRTKMIIMNOV[]ZXXQJNKWVVOUSVRVUZ]Z[\ZWWZUSWSOPMPPOSLQTPPNSSQPRNSQSPRPTOKNMIMKKLILIIJKPRTTXV]ZUTSRQONRTYZTUU\ZWPTUUX\YNBGGCLKMUSFN=AHI^ZOU_\_eEGLH?BDDJOWZ]^][PDEHLSVNKJNMQQRUZUXRRIMKWSRUUSSUVWZ\a\XTWXWUUQPOSLKKOOOPRMSPSNSSSTSVRSUSONOKNLKNKJHJIILLMRUTZ\YWWRSVUOMMNOSTRWZ\[UVT\__VIDEEBDKNQSKDKGPLHV]^ee]Z:;?CFLIE=DNYWQYVUMOSVXZUNNMRMMMRQSSRSORLTUTTRUTSWWYXXZ]WYSSSTPOOPKLMMMQOORSNONSQRTUUUWRTSPPPPOMKKJHFNMJNRPUWVUVXSUSUTNMJFKJMRRV\TRVNSZ[SJDEGAELEHOBDKJRHKLYd`g\Y7:=@IOFDCGSSUWVTPLY\[]ZYTMLOJMKNMPPOQSQLWWTQSRSYUS]YYYYZUWTSRTRRKOMLOPSNPRRPRLQNPNSUXTVPPPTSQQQNLIKNMKSQRQUSYURRQTQQOPMJJHGPOMQUMKKOPTSSGB<?DC@;CC<IJDKLQRZ_[\ZWE>DEHEILTPPR\Z\ROT[^Y\VWPQKOMMLMLKLQTURTRSSTTSPRWVWXYVYVWXRRPSSPNPLNNNONMMLPLQPROOTSTZVTQURSTSNNQIHPQPUVUPSSQQURRPPOSMPMIJLOMNVJKLFKNQPPC::?BE@9DEEOTUPMQJ]^]bcYMA=@AAEGSSMUbcZTVZZZZWYVQROQJMNSSOPVUWWVRPTQQTQRVTYUUWOTUORPQTOONKNPMOKONLOPOPPPSTTTUQVORRRSVURRQMLORVWTSSROMQPOROSOOPNOOKMNOPOPLIKJNQQOIGNONLHEMSPTec\[^X\`hi_dHFFGFCEGIJMQY]YY[dbZZZ[YSTOSPQPQXTWYX[WZTUPVROSQQTTSUUOSSSPURROROPPNPOSQRMMNSNOQUPPRTORQLPTRZYTQRPMPSWXWSTPPNMONPORQPOQQNMKQRPVTPKLIOLSPJJWVNKPOJVSSbc[]UYTVqjkhLILNCEA@CHGJYWXX^bb`]_^\UPLLNLSTVZ\^ZWYZSRPORQSPPSPPTQSNPUWVWSXSRRMPNOKLNMMLLMNJMRNPNMMQKPSWTYUQNNIMSRVVUSOPPSIRVTUNQONMMKKNNVVUUQOPQLNUSLSNIJNJHLHBXYYXUTMPioogOPPRHGMPIJAHPRUS_cgbb``ZTJFHINRYVZZY\YUVRNTPOONSPQOSLRPQRTXWXWVWPUOOLONOPJJKHMJONPNLILMNPTURYPORONLLPOZTURRQMNMLNVTSRRHJHJGLQUVVOTTVPKTVSMMLFHHGCCDLW\RUTVRTsggbVTPMIGRPLHBHMUTY[]ab^\YYNJHFGOW[WWXXVWWVSLQLNOQNNOONMMRRRQ\X\YXTRNNLLPSNNLKGEIJKHILKHIJMNRQUPNQNLLLMOTQVRVWSMMMPSSSVVOMPJJENWVXQVVWXUXTXSKFIPED=5=B@EDFBIUZ[li_]YY^VMN[^UOCIKINW_``aUSPXRPLKLSYTVQRRUWRSUQOIMNLNNPONMKQRRYVV\[YVUPRPOTNQKKGEFHFIHINFHIKOTSQOQNMMLKMKOMPQRWVUNNLLSYWUVQPRONMOSXQQVZWUU[STXTOKJJL>:4=?B:FHZSZVde__UR\[MKX`YTNJKGNXYX[VQVTWRPPNNWUTUONILVRQQQMPNLJJLOLLLKPNSSXX[^\VXSNLMPNNPMGJFIGJHHMJHHJLNRRRPOLKJONJQNVUUWWSNKKORVYWTRTONJNLPVVVXWSPSSRTSSMHGJSP929CAEB;NJMHU_g_SUa]TYXYXUQKFLQRQXVSOKLPVRMNQXUUNOHIKPPQRRMNNMMNJMMLKNLRRUZZXYXWWRSRPSQNJJHGIILHIHJKHDNLQVSRQOPIFHMMJJNPSSRSPKLKNRWTRSOMIJENRRTYOLJMQVOMSLGJGFJI<;?CI?@=HPPKM]_c[U_ZUYX[YYXQJHNPRVSQMJOSUPPTTY[XQOLJNSUVSPPQKJPKLMKNQOTOQVUZ\XUUURPNPPPOOMHJHHGOMKJKKMMPNSVQTPMJHKKGHIHMTXVQLIHEGNOTNMMHGCJMQPTSMA?CMOLEBFHNA=CGEHRUVNJKWMIQEJXW]bZVQOUVVW[TJJQMPQWRMHKPSWRSX]\ZUWMNRPSVVTOKNINLONMQMPNRSVTRXWYTTQNPNOPOKLMELJKNKMMOMLMOQUVRSTPOJJBDCFJLOUUQNOHHFHHKOMNGHCGJNRVVJ@>BGIAAC?FRCACKNMVSOPKKQOSRIH`Y]aZRNJRTSTVROOKPPRTSMKONQSNU\Z\`WVSOPWQWUSSPNNNPONJLOQNRSVTTSWTURNONMNSNQLLKKMOMNONLOOQORPRQSSTQKLFHFFLMSVVQOPLJHFCKKLONIEHMNVUPKC=;FEB@?>DJ<9=GRTKMQSJHX[_SQ[XRVZ]UMMLPLRQPNPIJMOSTRIGGLLOST[^[Z[UQNQSTWQSPLRNOONLQMOPNTUTQTTOPPKQKOPMNMOUONQSOPQPPOQPRPSPQRRPPLKKJINVT\[[XUROONHCJNLOMMHGHNOUSNGEDLHIF@?KOF@58QVRMINDEY^Xa[^^VWVRUHELMJLOSPNLJQORTONMPTSMRVW]^VWPSKNOSUURRUPLQOPNOMPNQONRUSRSOMKKJLIKLPQPUWRSPTRTTOQQQNMRMSNQPPOLRT[YW^e]\\VTVMLKJIJKKLEIIJKNMMLNQRSSQHCKMQMBGYUaeIMHNRMVV\e[f]ZRLCCGPLGPQSTJMIROXSXXY^^XUS^\XWRMOHLHJWTUTPQROQOMPOSPTQQMNQPONOOLJJMMOPVUVUXVQWTUTURQPMMNQQRRPROTUX__ccca[ZWVTPNMJHHIJJOMOLJJMJHPQUYYXKEKLTPMHZ\ecMOQVSJU[bmabZUMPGEKKEEIIRVPLLKKX]b`cbbYVSTVUSMJLGMIGSURPPRMHLQPQNQPUQQOSMNOOQPMPMIOKTSUWWWZV]XSWVRPNMNHISNLPPRQY]^`dc`_`]ZWSQPOQHGEMMRSOJGJMHGKQXXTPMLOSSQLW_f_[Z\TNOOW\ghgfUVHIJAEJNHEJRXSPLPRZbfedd`XXVVTOLLMGKJHFTSTPNOLLPOQRRPPSPQROLPKPQQMLOKMNPSUWZWYZZ\YZXRQPNPMPQQPQOTSY[`ab`_[W[VTTJPPJFECHPQRSEKJIHBMJSWPQKPSSTUPWbi`WUXTRZO]\hjdfNRHKHCGMOOCFMWOPPOV_cefaa^^XTTRPLKHGKMJHTSVRSNOPPOLOPRQRNQSQRPTTPRNQNNRNQQTXZXY\Z\Y^[WTSQNKKOMRUTSTW]]Z\^XYRTRPOOOUPHGJOOUTQLNLFC?>>FQQQRQRT[[\`lbaZ^Z`XOJOWff_]URONBDNLKPHHKOWYVTWO_geea^]ZYUWNMGLNNOMJWSLQQMJNKONRRPSUVTQQQTSSRSSPMNPNRSUV\XVZ\\]]ZUUUROJLPSPVSTUZ]ZZ\ZVWVQNKNSVWSMJKMTVTOLJOJF;<=FKSWUROW`Zb`edaa^YbaRLLOcd^ZRMOLKBNRMKOKKLV^[VTW^b_bgd`[[XZOLIHKRTNRUUQTSPOLNMPQMQRQRQWURTRSSRTRVKOMOSOQXXWYXY^\]YXQOPNKLQSSWXTVZYYVXWTXQOTSQVXTQOLMSSNMNKOHG?=CJRXYPQV[VY\dZaSWNM[a`WNPed\ZJJJPVNQUNNQPNJWT[UPTV^ccifd]_][SRPPNOSPXVTOUMTLKNMMMLMSWSSTUYSVQVTSTNNQOPOPUSUVUWWZX[UWUOMKPMOQURVUXRTTUX\YXWUTVWYYTNPLOPLLJLIMKICFNLQVZVU]^^XXa`ZURSQWZZXNL`eYVJJHMUTPSPPVTRQVRSVQNRZ^bj```\]]UPNOQPTTVVSRPNNLLMJNJPMQPRVTRVSXRTRSVPPPPNQUUORQTQX[W[ZTORRJMKNNTWWRQONPR[Y^^\YXX[WSORMGMJGGKGHKNQLOQTT\^]]ciibVXWXW[dpmcYXTTg^XZNKMIMGHIMPQSXYVTTVUQKPW^a`\Za[[UQKQSSTTNSTRXMPJJIJKLMMORUXVUUVRUQQRPUSSRONSNSLPMRVXUWUTSPJJLMMNUTUSOMJGNT\_c`aZ\VSSPNJJJFAFGILHKONPSWVWY``be`_OPV\^cljokbQVV^[[ZMNKCCJJMJIOQZ_XQTOOJGINU\]VY^a\WUQPUSSSSQRTPSJOJKKJKNIPSSYTWXTTSRRQQNSRPRMQPMHOPRRPQUSMMKGKHORQPQLSMJFGNS\aa`^_^\WVTNOMIFCEIDIEAORTWRPOP[adbVWSMNMYXehja\PgaUYRTQF>BCDFPJEHO]a`YQQNKIKMRU]X[`\\XTNTQQSVRWTSQNNOKJHLGJNMPQSWUVWUTSOONRPONPSQQMKMRQSPUYOMJJJLJMNQSOOMPHIKQW\a]`]]]]XTUQNNMFFEEFHJNNPQSOPLNXY`a]_WWSK\YZ^fdRUac[\XYPNHEEJNOKDDLZ_`XRQPPONNORUU[YWTVSNMQUQWUURROQOLJLFGJGIJONSRQRTYRTRTMNNQMOQQKMMOLPOSROQMMOFMMLPRPSOLNHGMNY\a^Z[\XXYWQTURSMIDABDFHSVPOVWVVZWSRb^YX[W^[`aicPTJKZYZXMOBIJNSNIAHOW]^VMPPYVWWXMJNPQSRQNPMKNRTZQSPPPLKMJJHGIGKNRRYUURVSUSPNOOOLLNLJMNNNSSVVQQSMKPORQUWSQNOLMJOSY\`[[U\WUYXTVUVSJKC@DAEFQVRPUW[UROJO]eXWX^]VfgeaWOSOX``UORHEKORSJFGOVWYUPSTS\b^XIAHHLOSQOKIMNQUSPQUQNPNIGIEGGMKMQQQRRWSRRQPPLRNMOQMMNMOJSUVWWULOORSSWZRSLNNONKNRV]\Z[ZWZWSQUQTSMLJHFA?DCOVYUTRXSONOOYYUW[ZKNafedSOY[cg\X[PLPX[TNNOONUZXVQUORW^[SH@FBGJLLRSQPPTSSTUTTQOLLMKEHFIHOSLTTTSVRTRTRPKQONONLKIPPSRYUURWLRRSUWUVRNPPPQOOWUXZ^YYaYTNRQOLOOGJID@DDINVZ[ZSYRKKORUXPU\\SW`bbdXWRZfmccULHL[\MNWZZUXVWVWPPPU\^THA@ADDKMUVUUTZYYTUVRRNNLJIGGJGOLPNWPTTSUTSSPPOVUSRNNPRKPRVVYYSTRTWZVZYWUTOMOQMORUWRT\`]^SOMLKNJLEDC@DAEPVaYX[\WUKPWTNXZ\cje\TRPWTUXZkia_RRF?NKDM`ca[VW\^VTPTX\WPHGDABBAPZca]YVZYXSRUTOTRNIKJJIKNOOOSQSQWVSWUTWPQUPOPPLPQWXVXYVW[TYXZXZTVWRPPPVRSQXXZ]aa^TRJJJIKNFA?@DEFNY]^[^\^UPTSRORZhdi`UQQUMT[\bjc_aRRIFHJBM`gdb_[bZRLSVVYRNFHHCDAJM\efb\\YZUUUTRURONOGLKJMPNQPSQSRTSWVVWWVWVQVRTPVSZ[WXXXV\[]X\[[VWWVOMUQTSTQV[[^cYVLHJIEDGGCEHHOLPY`\Z`ee_WXXYQNaaWV^WTTMSTX^`jkibFEJUROOR^fb]aabZQMLQTWPHLDHGICMO^ded`Z\XZYTVXSUQKPLKKOKNPPPSSXXSTXWXVVYYXYURSSPTYW[YYZ\YWY[ZWY\QTSRSSUQRSUV[ZV]ZYPLKHJDEKKKOPSRU^^^X]ci^UOX\RP^\[X]aVUPRb^XWckikKKGPPQNU^]\]a`a]OIOJNQKEGGJRORNP\bge^]WZXUWYZWUQRJKLMKMQPSTTXTVTUZYVY[Z[WWWWPSRUS[^[[[VYY[YY[[WXSQLSVZVUUSTUX]\ZXONIEE?DILN[\Y[]_`b]W]c\ULMTYYTQYQ\`a]_Xca\[YOWYJMISX\T]YZTTWZ]TLBHEKHDFGGKQSRPRX\`db\\]YW\WR[WQOQPMONONPOQTSVUUYWXXWY\Z[XUYSVPVUZY[X[X]ZZ[[Z\VUTUORRWZXRRRQYW\YXTNKFCHFNS[[YY[Z^bf]WUZ]RIJUXbXIUQXTb\YXb^XVQWLTJJIPXVUPSRTOUWYOLCF?EC@CJOQQWUTRYX\]\WX^ZWVXXTQRPNNPNMMONUQRUSV[WVXU[ZWYXZWQVSQTXTYXVYYUYXW[ZXXUSRNPQTTURPPQPVYYXNPOKFCJRW]XUVUY\bcXRPVWQRX]VSXNNL[W]\]Vkk^YZ`VO>?DI\TMNRUYZ\Z\WMMGHKIKHGNMMVYU[TYWYVUYZ[XVUWVQPPPONTSQQORSSSTSRSXYVYW[XUWXYVSTSSXVY]ZXW[V[WTSQUSNQTWVVRRLPURTUTWTRPLKIMTUVXRRTVZ`]UOPRPKSUYSRQPROYZV]SZlda]UY[OA=@IVRLQVXXYZTY\VMLJOPMLKKLPPTXYUTTWWRSWYYTXUTSTSTPNMSURUSUSVWRUTUUVXVYZXTYUWTOTUSVWYVZYSSVSRUMTSTQTUPRURQUPQRRRSVTQSIOQQUUWSTRURSRSPPTQQQTVPPVUSURQVUTSTSYUUUROPSKQQRVUVUVTVTW\TUPLRSLKSPRSRUUXSQWVRQRRVUVUUQTQPRTPPLNPQSTSTSVPRSRUWWUYTUTSTSRTTSTUYSXXXUPWRVVQRUVPPTPMSQPOTRQORRSTPQPQWTRNQVTRQSRSTRUQUVPUSSRTSPUQRTQSPSOSROPSUTSQVURSRRUNOTSSSTPSSUQQQRRRTORSTRSRRSPTWSSQRQURPQSQNPQRQTSNSTXVRSVSRUUSRWSSSTTRPTRSQUTSSTRROSQPTTQSTUQRRUORNRSPPRNUUPQUVSTOQRRRTTTPUQSSUQRVRRSPTTPUVUOQUPSQNRROSTSQVQMRPRTRQPURRQUQQVRSPPTQUQRVPSORUSUUVWSSRSORQTRRPRSVOUPUVTQRSSXSWVSQVTRUMOSPTPSVRVWTVSTSRTNTPVTTPTSTPQTQUPURPOQQPRTRTPRSSSRTUTRRUUPOPSRSQRRSPTSQTVSTTTWVURSQRTTVWPUSNPTQPPTPUOTNTRRPRRPTUTUOQSSPURSVQPVWSQYOQKQTSTQPSTTRTRPTRUTUQSVSSRPRQQRQSSTOSTQTRQSTRPXSPRVQNSSNTMSSVTTUTOQSROPRPRSPSPSSORVPRRTPRUROUPPTNSRTSOUVQSQUVTQUUSQRSTTQOSSRSSSRURURQSRPRTQSVVRVOPUQQRTRRVTPRRWSUSRTRRQPSSSRPOPQPUQTTRUTRSPOSURPSRSUSVSPTSQQQQUNSWPSSTRPTQSQQSTTUTXVTURPQRSQOSTROWVSPSQNPTTRSRTRSSPUSTQSSTRSRSSSTRSSRQSRVOURQRRRRTPRUTSRTSSRPTRPSRSUWUTONTQSQRVTSUQRPQUSTRSQORORVSTSSUTWPSSSVTNPVTSQRRVPSRVSSSROURTPTRQRRURPVVUSSSSSNYSTWTSRNTQSSOSWWURQQRORURNSRRQNRRQTSRSTUSRVWQPPUPPPSSPRPPRSVPQNPWURQSTQPTSURSRSMURTRQTTRSQUQUNPPTOTQRSPROUTTSOSQSPTQPNTNTRRURSQQSTQPVPRRSOSRSQTSRQWRTPTSTUNUQQRTPQRUQTUVTSTSSPRTTQSSPTSORTSQRSWRQPQQQURWRPPSOQQRUQPSRTSTVRQTPPPSSQQSTPTOQRRPPSQSOTQSTSSPTQRPQSVQSSVQPRRTPSPUQRTURSRMPPRSNSRPQVPRQQQRRRSRQQRTQUQRSTSTPSRSSNUSTPSQQPWTRRNUSRSRSTSWQTOTQVNTQUQQRSPSSUPTTSSTRUSWTPRSPSTPRRURRUTRTRQSRQQPSPTRUQWSRSSUSPPRURUUQTSTTPSRUUSQQVQQSVUWNSRSQVSWNSQUQQRTQPRPQOQPTPUUQSQPNQQSXRURSROSPRQQSSPPSTQQRNTSSURTWSQSSWPRTTSRRPUQTRQPTRPQOSSTUQRRRPQRPPPORUPVQQUSOQRRRSQQRSUTUSQOUQRSQSPROSQQSRRYQTSSQOQQRVTPTRVTVUSSQRSQSSRPRUQTSVTRQQRPSPUPPURVTTPQPSQQUUSQSUTTPSWTSQUPSRRRTSTQQPPTSTPPOSSSPTUSSSRUSPRPVOQSSRQSWQRNUXRSWRNUONQOSQTRRRQXPRPSQNUQSOTXOQRQSPSPSQSUVQSOOWSTQQTVVQPSQTSPVOROUQTPPQTSRVPRRSMQWPVWORSSTQSQSRTURVQTRRTTRQUOWQQOLSVQQUWOTQTVRPNQQPTSTTUPRQOQUSSTVORSRTRSSOQRQSUPUTMTOOTSRVSTSSVPPSTUSRQRSXRRQRSTSSRPVVQQQRVSSQUTPMPROTPSRNPPOOTQZUSPQSUUTSSSRSORRQPQQRTTTUTTTPQSSQRSRQRPRRUTRQRSTSRORQOTOQQTRSSRPSQPQPTQSOQSQTSSWOPPRTSPOTSTRTTWTRQQSPRPPQOSSSTTOQVSQQSSUUUPPTQMRUTTWSVRPSRQTPPVSVOURPRSQSRNORPTPTSQPSQQVRSRUVQRQQSTOQSMRRWRUTPRSTSOPRTQNUQPQSRSRSROSOTWRQQRPQQVQUPTQOURVVPSSRSUSPQVPSNSOSRRVQUSOQOSQQNRQRSPTTURTSSRTQQVUQQSTRQTVQRTQNTSQRSRPSVRQROOUNRSUURQWQTPRTSRUQRNTPPOTUOUTTQVTQRTUNNRMTRLVQRURRRRSRRTQRTTRQMOPTSWQNRSSYQQSSRVTROQTSSVUURRRQRUTVRRTSSRPRWTTTOSVPTUPVRTSRRQRQRRQSTUQSSRQORQSTRTSUUUPSRMRSSQSQUTUNTTRRQTPPSUNSSRSQSQQSWUPSQQYWQVPORURSURSQSQURRTOPSSRQPPSQQSSQPOUWUQQVQPSVSNRQSTTQSSSSRTRPRSVRRSTRVRRTUSSNSVPTSOVRQUPPROQQRWTSPQRUPQRPSQSSOPUOQQURUVTTUQSUSSSSUPWOSQWQQUTSRRSTSSQPUTPSTQQQWLSSRQWUPNTSRRSQRRORRTPQQPQQQORRTTPRTPRSQQTSQQSYURORQTUPURSURRVRTPQURPSPRURSQRTSRTTPQVTSPRRRUQPQUQSSWPVRRPPRXUTTQWSQTTSURSUVPTSRUWQTPSSRTTUTSQSTWSTSWURQOSTPRRNQRPSSSOSOURQRTSRVSRROXVRVTSVRRQQTPPNPVVUOTSPTTXTTSPTRQWPSQQPPSQTQRUTVRTPRRQPUUSSVUUXSRSVTPSNSSSUTTRPQTQTPQTRRRQRRSQQSQSRPSSTSRUQRTQQQVTUPRTSUSRRSVQPTSSPVSUQSOQORPQPSSTTROUSPSRQTQTZSUORWUTSRQSSUSSQTRUSRSSVPTTUSOQSPUQQTSQQRTSSOWUSQSRRRPQQSQROQQPRVTSPSRSSQQTUTSSNQSUPQRUQSXURPVPPSQRQQUQSORSRRPRQTXUPRPSSRUORTPTSRTSSNQUTWUUURTTSRTSOQRQPOURSPPRQUSPSPTWTTTPQQUTNPSRRSUSRRSRSRRTTPUQQTRURPRPQQPUVTVSNVWTVRRSVTRSRPQRURTQRTYSURSSRTQSSORSQTRRRPTRTTRSSUOQRRQQQUSPUOPSSSQQSSTTSSSNPTPTSQSPQQSPPORQRUUORQTTSUQSSSRTSQQPQUQUTTTRTSUPUURRSUQQPRQRWURRPTTSTQPRRRQRVTRROSQSSRSRRUPRTSUOOURRPLQSRUPSSSUPRTTSQOSOQRTSSUUTMQSUTUQMSUUUVUTRPQSTRUQQUQRTRTSRULPSRVUQQOQRSSQUTMROQUPPPRQTPPTTTSUSRTUTORQPUUQSSPQRSRTSTPTROPRTSQRRSTOPTSTQPQRSQPPSTQQRQPRVOPSTSQVSSQNMQRQQTRXQQSROQVNRVUUTRRTOUQRVUPWQWSNPTSSSPUQSOMRQUVOPRURQTRQQQSPQPSRUPPTPRMPWSTRTURPQTSTSRTPUVVQTRQPRQRSTSSNRPPSRQRQTQQURQPTSPQSQNVRRSNRPOQQPURSTQVQPPTRTQSOOPURSRRTSQRRPRSSSRNRSRSPQVRQTSVRSQPSUSSTPOUSQSRRRRVTVQOQUSVUQTRSRPSSTTSOTRUQUOQPQRTUSRQSRSSSTQSSQRRQRRRURSQRQRQQTSSSSUSTSXQSQOORUPSRUSSRSSVVRRSQPRTRSQTVSQPOQPMQUOTTOQYSSROTTQSRRPSTQSVSRTPURRTRURUSVRSQSSWTMTOQQRRSSSSSRORUMPSSRVSPRUPOVSQVUQQPPTRSRQURRRTTQSPUSTRVPPSQMRNQQQTTSTQMTSSPUUPTSQURRUPQPUTQTPUQSSKQQSMRPOQTTUUPOPUTPQUSPNUSRTTSPTTONSPPRSUSQPRRTRURUPRPTRVTVTPSTUQTRUOWSSSTTROSQSVRPTOQRPRUSPSRYSRQSRWOTRSTTRSRTYPWSSMQVVTSRRQVSTTTSPQTUUQSTORQUORPOQRUTOPTSRTTNVRUQQQOQUUSTRQVVTRRQROSUSTSSSQTRPTRWPTPUSUSSSVNTQSSQQXSSXURRVTQPRVSTTROSSRQRTRUTQSVOSRQTSWSROQPSTURPQTSTRUUSOQTPTRQURSTNTQQRNQPSOTUTRQOVROVQOSSSVPQTRTURPTRPRTQRRRSTQWRSTURTPTRTSTRPTQTOPSORTSQQPUOSRRSSQPTSQSOUTROROSUTTRSQWSSQQTRRSRSQOQTTSUQPRRSQTQQTQQSRQTRTPSRUSQUQTOQSPURNVXPRTRQSRVOPSSSSVRRPTOSURQPPTRVTSWSSUTSOPPRVPPORNTTTQSRTQQPUQRTQQPQRPSQVURTTSSRTSSTRPPSUTUQTTPQPUVQRRRQRWQTQPSTUTONQOTSQSRRTROVRSSTTOPSSPSTPSUSPRTTQQRTPQRRQQUPTRTQRSSRRSTSWQVUUOUUTUVQRQRQUUTSRTRQSPQUTURRNRVURQTVROOSTTUOUTTQPUSUORTUTSSTVURMUQRTTUTPSNPTQSRQSRTOTRQNSQQWPTSSSPPOUSRSRRQSRRQRVSOVSSTPSTOSTSVUQPQSUTSPSOQQOTSVRQROQRPTQPRSSVPPRSURTQQNOVNVTQPRQRVTOXRSQRSSSWTRQUQSOPQPVRUTTVWTPPTTSSRQSRRRTPTQNOUQRVTUTRROORURUSTQNUPSTSUQRRTNPRQSTPQWURPMRUPNRRWSTSRUTVTNSROSMRRRPVQRSSPSRTQQQQPURSRUSQRUSPRVSQUSUTMVRQRPPPTXTWTQOPRPOTRPTQSRSTSPSRURRPRPRRQPTTVSTSSUPUWRPVQTRQSSOQRSTSSROPPSRMRVTQRTSQSPTOPWQOSTUUOTTRWUQSPQSYSQSTRRSOQORRVUQQUTTKPRSNURQTUOSRTURQURPUWSVRQSWSPSSVSSRSMTPTTUPPNSSRTSQQSOQTSPTSRNSRORTTPRQSSQQRSRUQRMQWPSNPQRUTQTSRTVUQRRTPSS