P5
160 96
255
[ZYWJJOQ>CZ[e[YZP\bX@I]UZ[PU^`c]ROOPNSXPPGBCOONGHMQY[``UTUVVX\\\UORMMKJHMRVSSQQUWWVVWUUPPQTTOMNNJGFDEDFJJMNPWUQSQOONLLOJLPQLPMOPOSMLOKLJNJIJKHLOJPOPLLGNQNOOKIMPWXVQLIOLFO[We`]^RQW_CL]WYbYV\`ebUUSRRRRQJFDCOOKGHCLR]b_ZXRVUZ^ZYTQRLJGINPRTVOQVUUWVTTSRTUROOPRQOJGDFCBGFGLQSWQUSLPLLPNMKMMOPPSNQONOQNNPMLKJIJIILNOPLPRPRKKLMQLKMXSOEDAMMWWNRf]bXRYd\KPTOaUSO[f\_]ZZUVVYRCEIKMPIDBCIQYZZ]VZY[]Y[XWSWSLOOOKSMQPQPQVSUUYSTSROMOOLTOKGDHCCEJGLPPRSSPOPJRKONJNLMPMRQTQPNPNOMMKMLLOILLLRPMOMOOOMNLLNONYROIHCNOYUTTcZYZRS\[LNQN]`VS\YWVUXWY\XXQG@EIKLLGIHJPTZYYXYZa`[\ZZVTVRTJTQPROOPSTVSVVUUUQQTMUROLLMEHFCDFIILLNRVVQNPOMMMMLNSUPQTRSSQPPPNRHPRNLMMOPPONPRPPPOPNLOJKMS[VXVTWSVNLGNGORO@VVTP`_^ene^SVRSRNTQWVNHILNKIKMLLQTRTSWV\afb_[[XTXXQXOTOPPNRPORUQVSPQOUOSMORQJGJJFDECJKILIOLRWPQQNNMNOQORSSQTVTQPRRSMPNLMPLNRQRNRSOUOOSOONNKOOIRV[^^Z\bPIBLKQEJLBKONNXb`_ij^TZXRXSPPSSSMMNNPOKJOPRRRSQUX^affc^XSSSX\RYUQNNORMOKSPQSSPVQQORRQQNHJKFEHHFDHINLQPUOPNPRPPKLLQQSVSTQPSSSPMLNSQNRQNNTQRPURORTTOMMJKLKOUYY]Y`hNMS[H>KYQOYSMJbdmk_XZVSRQQXTORRZQSQNLLLONQTRQSWV\]bdeba]XTWU\VTRSSLTOONOTRTTOQONKMPQOPMPLMHGKIJKGOJNQRRPRPPNMNQQNRSQTVUQVQQTRQORQSSSQQQRSSQSPPSOOPPOMQLIRVXU\_ceUO__KAQTRSVTPIYYc_RMNPNFNRXRQSSNRPRMJJKHJNNNKQSXYaaaba]^YUWWXVSRTPSROMNOSSQNNOMPKKPLMOMPMIIGIKIMLMLONNNSNQPQMJNNQQQTVXUTTRTROOQTOOOTVVQWQSUSUPWSTTQPNNLM_\VSRU[VYZ^eTOLILSSZI@GSPJHCHB@AGKMLNPMMLMSULLJKNKGLLRSV_bac_^^YYYYVRRRSTPQSRRRNTTRQRMKMNKLLJLQMKKHIGIKFJLOOOPPRPPSQNNLRPRSUTUUURSUQTTOPUUVOPWTSSWVUSRXTTQOKNMLM^\XTRPMPZ_ejaTLQONTSK?BKIMLELF?@DDFDPRLLMOUSJHDJIF?JLRWQZ_^_a`[]YXVQOKKOQUWTOSQOVPOQMJJJLLLMOOJMHHIKNNJJKOMJNNKPQQNRNOMPSQSVXTVSSUQPSRTUQQTTVQVWTVXXVXRVRPOOQRPQYZ^^QKGJZ[[]]UIOYQ[WOJEPIIIEIPEDGCBDIKPPLOTQHFGGBCDDMOPXX^Z[]\Y[XVSPLHIMMUVVRRQWSQOOKMKKMFHMNLJJLNLHPPNKLNROKHONRPPRMNLSQTTTUV]SUSMOPUVSSWXXTWRTYSWW[WWUUORPSLOOU_\YSNJGSRYVXNKLX\][KHOVNGGIOOGHIJIHNQQVPOOQKFJFDBCDIOOUZY]^^]_ZXUUPQQLLQUUYXPLNTNMNJIJKLHFMMHELHMJPRPRNNNMNRJNMRUMQSPSQUUSUTSVRQURSUPTTRSSTUTVSYUWZRSVUPTTSURRNKPSTSTLMOJ@F[YORPPV[c\bbNFDESNLR[TOMXXQRNNEKKHGHEDCCIHPSUXWX[_[[WTTSTPPMVTTQSJNIKKLLKJJJHJNKJLPIQNRMTVUXVSOMMPLMMRQPSSPPTRTTXTSSRVVTSPOWTSVUWSSSTRUTVYVSUROQSQPPLTQOUPPQJJAIVLLHRXdbacedKMHDNLIOWRQTT^[SKGILNMNDFFIEKKOOSX\\\\ZYVTSTTTVPTSRQKIMIINKJHJGIOPIJMLQOOQRWTVVVSSSPLOOOQRPSPSQSSPRTSUNSRRQRQQTPTTSRSUSUUXVQTWYVVROSSRTNPLKRRWZZILUXTOLOTW^_fklhHFDGKILJMNPRYXVTTMGNOTNIHHKNMJOPSWZZ\Y\VSUUWXWWWTQRNIFHINKNKJKMJMLMMNPORRVSUWYXTSSSJRONNRTQQQTTTSSSSRQQTSSPNRRPROWTTUVSVUTTVSYTSWUVVSQSQTJQOXX[ZHQ\^WXFPUXV][mndSFDFJIMIGGLNUNUTWSMRRPPJJIOMMNNRTW\[\YTVQQSY^[\XUPONEGGGJONPNOOPOOOLQSQRVXYU[VWWXUSQPPPQPQTTPUTQSVVPQUTUUNQSPWQRQRMPUSVSRQTUVURYWTXUPVSRXYV[YVHGHN]YTRGORLT^ZdXPWXce]TSQGGFHPQURXXQPNRRKJGJMFOMUW[][XTVQOSSX^_]ZXQHHFEHHPSRUQRRQSQRRRROQXZXWZ[[UVVTSQORQQQTUTSRQTQRQOQQQRNTSTQQMPOORTTRRSOVXTQURUTUQTQXTX]WSPMDEMK[_UUHDOWXW\eZ^ZVabVVZPHADKORPS[WQNOSPNLJHMLLOQTTZVW\SOQQTZ^]^ZTPFHEEFJPQTTWTSSTTVSRTQVUSXZZRYXUVPNSROPRQVTTTVRQSQNMPPOLQMQTNQQTSQSQSVQQRRTRUPQXQPRUSTUWWUMJJMMV[Z\NNNCT[V]eY[de`XWVYZQG@NQORSVVRGHPSTNIIOMNKINRYW[WURPTTW^[`\ZUOJHHDKMSWRVZZZSSRTTYXUUV[UWXTTYRPPSSPONSURSSTVWPQPOPOLMOPSWVQQOSRMRSRQMNPMMTSQRUUPQTQRRWSTRKIPS[aYURMLQY_ZYZWSW`_QKPWYUIJSVPROQVTPKNRSPPMGGIFJLRVY[YTWSQQXX__]WRQMIGJKKWY^_]YYUUTYUWZQURUTSYTSVQPPMMNPRVPSWUSRUQROOMNONQNNSPSQNQPQQOOPMORQPQSRTTNSSTTUTTUMKFFNT[^^cUZ``\^UQ]ZKQOLNEJR\\VYYWOMURYXSQQPWTPNNMKJHOORTVUVRTQTVWY]_XRMJKJJORY\[Y_XYXSPTVUSVUSSSTRTSVPRPPQLMNRQWXTUVWRONRJOJMPMSSQQNUTPQMOMNLRLLOKSSUPQTSWVTPVTJHHGNZ[bfeSXieZ]QUWdWOIJJIQX^VQU_ULINOPVUOOLTQRRPLGJHLTSRPUUPSRUSV\ZYZWMMKLNNRVW]]YZYVXVWWWWVXRPNRQNQNLMKNNPMMQTSXUVVPQRLMKMKKMOMRRSUTVOPRSQRPNQOPSTTPSUSRQSOTSRTISOUXhhah\Vb^[WSV^YWXLNMIW]YSQRUVLGAIHNPPKLQQQRPPLHFKKPMPJNOKNRUUZ]XXVSSMQNROTWXYZW\WTSVSTVSVSMMNLIQJLJLLOKNQSSUSWXTTOMOMGMKIMMQPSQRQQPRONRRQNQOMLNRQTRQPSOMSWYVQVTOUXbgjh]d_NJTSXUY]LMHHXXWUNKTRMHFJKLOLNORSLQSOOLGGHLLEGLNKOPQTWW[ZTTSNUPOTRUTSSXYYUTVSSZVSPNMIHLLMIJLLJLORPRWUVWUQTKLOCLOLMLPPPRPVQTPSPRPOPPROQNQSNVRRUTUOX^_]UQFKFJVSb\geJUSRYVSOIIHIPPUKNMLQVTTQVWRXWXXVPKMRNOJJJGEJHFIMMSTUYW[VVVTRRQLSNPRTSSUUVUTSTVQQONJKHHJIJJOJHMOPVTSYXVSORLMILGHJJPOQSRTVUWYOSQSOOQSPRNNUQQSSTSVU[Y]`YPDLLNWXhgmgWYVWY\PKKFJRTMNKLQQMW[YTRSXZ^^\VLHKRNRLGKHEGILKPPRTSWXYSSRPSPLONQPOQOUSTTTVTVRTPNLLLIHHIKIKKNOOOQWYZWUWUPMMIKIGJNLPRUUUYVXUWUTSPPNPOPPONPRQRQSRVTYPTTQGRRZ\Xfge^WYHRUOZRB9GLGGJOKMLOVTPKIMU\db\TNILPSPMIKKJJMPRSTVVUTTTUPQRRSPKJMMMNSRONPLRQUOMOIOKEFHGHGGMNJLLQSSVYYYUTPONIHMHIOOMPTORUWTS]QSRUTSQPRSRQQSRTQRSSOPOOMPEJW\WSgi`WMRROJNTPA;GD?FHJQPOTNPLJJRV`\^YSOMPRQQMRKLLIORVWSQUPSOQRRNRPRNOMNOOSQSOQOMIOQQOONHGIGFIJGKJNLPPSTYV[ZYVUQPQMKKIHLNRPRSQVSYSXUVSQSSNOPSQPRPUPTQTVTVNPNJLLRXab[ZLINNJKLPW\NJDEUUSNNLNPXSNSQQRYXVQKJQVYVVUSNNKMRUYWVURQNPRQPSPQPTQMNQNNOPONPOQPTOOKKLJLJGJJKIOLKLRRNVXZYWYWUMLMNHKOLLRONVUTVXZVWUPURPPOPRQQQQWQSTXQUWSRXTOUVPbd[TPNHILSKW[YMPFJ^WUPQNEJSYRTSRXZULIHMQWW\[\SPNNNSXWYSUOOMOOSSRRNRRNPMLPOPORSSPTOORMOKPIMHIJIFLMIOLRQQWWYW[UUVROILNJKOLLNPSUTVVWYTVTSQRVRSQRTOWSOTQTSXWXYZZZ\ZYVYTJKKGMMY\T[URLALZZUQIIIKMOOOLPVWMGIEKSRWY^YWRJNNOUWUUPPOQPMOPSUTQNPJJNPMPRVOMQRPQOQMOPJFIELFJKHNRKVTSSWZ^[[TQSUONOONKPOQSQTTWXSYWXQQVLSSRQURUSUTTVST\WURT[^^\VRRHGJIBJXX]UPTTJ@F\TVTJIICFIIKJMPPKADKLRQSUYOMMKDKQSURTSURLOPQSKXTOPMNNLKRQPSVRQUORRQNPLMOMGKHGIHHMLNQRSVU\X[TVUTSNOPQQQMPRPXWXUVYXWTWTTQSSRSXQTURVTSTSLM@AIRNKJIDCKC;Z`jejhkfTHD@V[NQFK@BAAHKIOMLHCDKQQUPQPKMILIKORRVUSSQQNMMPRUUSPQNKMMONPSSVSSPOUPMPNHNIGHFEGHLHLOOUTTXX[\YYSSQLTOTSPNRNQRSWUYUYUSSURPRSSTURQTQRRSUCGDC=ATSID@BDJF;ZhmehkjcSN=CQ[RSJGB@@=GPJHJGEFHPTWTOOJKGKOPJMMST[UVRNMLPRRUUVRNNHLMPRRQPRRSQQQQNLMKIIDGFCEGGGNKNRRUZWX_XVTVVPTSROPPQRSRRSTSVTVTUVUTPRSSSPVUSPUVT>@IF=BPRDBE><>PKVgbVfgeaQLEFW\ZSNIF>9@JOLFHGCGEITVSNOILGIJNPMQQQXUXQMMLNRPPSUTQMNLLOMRNSPRQMNKQNJLIMKHFJGHHIIIJMPTPVXXVVYXVWWTUOTNPRPRPVRSTRSUVTTTRTSWTQWVWWPUQVGFIG@EQWD8E?9<OX]fS_cpdZHCCF[a]YNLFA@BFIIHGEECFJSVRTQQIMIILHKNMPQQVSPKJPJNPPPLRNJLPLPRPQKKOMLSNNMJGHJHEFFFFIHJHKQTSUWYXYXXTSXSSQRQTPOPTSTTSSQWSUUTRUUSSSNURPSRSRRMUOMJKTGAQSHIPQVTQXfhgfHHEDT[]NHFBCCDFFKHNJFFELTYVWUSTLKHDEFCJOVWWWOMLJMPJORKNOKNJNNQOPLKMNLIGKIHLJFHHGIKIHINKMPSSTYWXXWYRTRTQPQROSRUROSWPTSVSSUTWYSQOWUVTSVORWXZTVIINRKOXYHAYXYSRN^ckeOBJAPVWXIB>>FLEHHINKKJLNTY`XVWSLME?ABDGJRWUVNKKLIKKKLHMNKGMNNORKMKKJMLJIKIIIHHGFHFKPMHMOPQPUYUXTZTUSQTSLVOPQRROPNRRTSVSUWUUUVVQSRPTOTQOPb_XPMLHLSUYYEATRMVY_]faaNJC=KT\\LEAAGLJJLKQPKMNSUVVWQVSOICABDELRPXTUQONHLKJKLILNLHNILOROMKKIMIIFFGKDHJEKFJMNOQPNPRWVWXXXYVWUTQOOKPOORRSOOOQOUTRTSSVSRVURRRPQRPPQa]WTPKIKVZSKICVUIQ[\\fW^MF@=MTYZUSILKLXQQOQTRVTVPQRURPRRLJFFHGPTV\^[VSQMKMIHMHLIJIJMNPJOKMMIMILGHGMNNMKLQOONROPRPTUUZXXXXTTPQPRSMNPLPNPQSNTRRRTUTWXUTUSSUOTPNONOaaWPMKF<UTRMNJRVNTCCHIBJDCFEIJLQ[]\YTV]YSRTSQRVSPLIPMRSTQPPRPW[Z`a^YZVWSPLJLJLKMKIMMROJNLKKNMIMJLMKJNMPLORTTRTQRRSSVWYWVXUPRPONQLONMMPOMQSUVRWVVUYTXRTTWXRQPOTLN]ZTWSKC?V]TUQUVPRM@>@>LBEFLKKKDFVdd`[]`WXYUUKRRNJIKKKOOUTTWV^_a^^_]_YXTRPNLJLHMKLMPKOLNMLGLNMPPMOLNNONOSWSQRQUTRWU[YVWYXTTRTRMMMNLMNOQPSQTSU[RYWXWXVVUSQUTPQROOM`ZUTMEGGNWPRWZMIMGLLQKGGPKLLA?CHR][b[[[WUYSPPKPRKKIKSQNPPQVU`ae`b[^^[USQQLOLJLMNKNMLMJKIJLKKQOQRLPNNQPTVVVWXWTVSWU\Y][ZVUSUONPMPNNMOMSUOSSURWR\\[[YXWVVTRPONNRMP^\RNGIBDNOHMTSNPTKSHSTMLQLXWBBBHONW\c]XXZ[]XVROPLJLQNVOPPRPV]_ba`^^[VVSNOPOOKIMLQQKOMLNIJIJIPQPVRSSSRSXXXX[YYXXXVTWY[XWZRNSNOOLLRLMMKRSRLRTUWYWXZXZYWUSWRSPKRMNNW[ULSXQLMNDJYT[_TRRIMTY\[`fYPPOOCFNYb_`[W`b\UWUQQJKMQNOPRSUU]]__\X[XRNRMOMTMNJJOMNPINLHJMJKMKPOSOQVRXZZW\\Z][UXYU[Z[YWXYTTPNMNLOLMOPPLNTPRPWXZY[ZWZ\YTUTTQNQPPSPXSSOU[XNLLCEU[[WPPNKOUZ^YZd\PQTNGFOUddb_Y_ej_\VVNMKIMRRVTRUY\Z]ZXYWSYOOOOSPPMNMNMLPNGIOGEFJINOPQWWZWVYYY[`[]X\XVYX[[YSYXTSRPOONPNNOOMOQRUTW[TWVZ\WZ]ZXUURTSRNSOKROIEORTLCGLNddOOOMVMMQOOY^XTPKTSLJSW]^^\_dfhc^]ZPOMHLOVWVWWWWZXUZYZXSTTQSTSPNNMLOLOKJQMIIGIKMRVRVVY[]\Z]]\][\XY[[[X[][TTOPOLOLKTLROMMSQRTXXVVZY\WXYTSZXVRORQQKOQNNLMPYLIDKHFaZWQGKYXVHHHU]YUOOSSGKTXWWVYZabdabZSPOQILNRWWYWYUPQWZXYW[VXVSXUQPMILKIJMLGIKHKHOOQOSYXUYZ[]X[\Y]Y^ZWZ[ZXZWVTRQPMJNPMQQMRNOQWTSWWRZW[WXZWSUXVRNNSOQRRSSTTPRLIJNEKWORTY_ddbbRQKLRVOPSTPPTTKGBIOTUY^ZXROMNLRMSTWVXURGOTX[^_]]\ZXVUORPONNJFJJKHKKJJPPSUWVZTY\YY[ZZ\^]^ZZZ[\VXUZQUSKNMPKMLOQNURSTRSVVVXWTTWXVYTSRRPPRRUQPWXURLMGCLNHFMNPUT\_ihcOOLURTSTSUPSURKEAIJQPSZUTSLKKJKORQPSTNJHGSU[]b^_^[WWTROOJJGHHEEHJMJJNMMVVWY[Z^]WZXZZ]\Z\`ZYY]WXXTVXNPMMMPQMPPPOTRTUTVRWTYWTXYTWTUSSSPTSSOSg_cZTMQLB@ABFO\XVXedMLTOU]TQV[SQUWXRMFFFNQQRXRMKDJDHHJMOQORNHFIOV]`b`]\[XXSQSOJHJHGFHEJKLPRRSQRSV[[VZWXX\YW[`_a\\^WZWXWURTQMKONQQQPSUPROSVQTTVVWVUWTPSTURRRUOTPQ`a^\RSRJAK?=GPRR^Z__KT_RNNGMUZOLQ[YTJKGMPTPRRNPEBCEJKONSPNOKFGHOT^ca^Y[YYWPTSLQMLHFHDEIILNPRQTWXTWV[VYY\\W_\`\\Y\]Z[WV[WOTPNMLJINPQUWQTTUTTQURXSUUURVWRTPQPUTQURPRNLDQLHLJC<BBIAWPU\U[WNQILIHKKKNRPMGFIOXSRTMHDFHHLQQRTVONNNGFMMZ]b\_YZY[UTSQQSLKJCGFIHJQONQWVXTTTVYX[W[XY[[\^_^[XX^\ZWSQPQQOOLNRQPSTVVWQPQSRSTNTOPQSPRVTRSRVNSVMMLMQNHENHA9ABFEZY`ZRRQSONMOIJKKHLIFEEJNT\YSLKEJLNQVWTUTMPMOJMNUY]_`ZT\YUTVVVNOLNJFICCLLNRTQRUXRWUWVTUY\[VX^]^]]WX]Y\YXXRPRRMSNNSWUUWUUVWTRQQTSOSPNTRQPSURUWTYTUDMUYVMC=99?7B=CEK]g_RM]YLFGDCKLNIKLFFGHLZ^\WQPPIPPUXYZWQLIMMKLSRYY_^X[ZYUQTSPPRLLIBHGDKLQQRWTRWUQUSYXUYV[[]\ZY\Y[[[Y[XVXSUQPLRPRQSQTSSSTVUUQRVQPOQQPSQTSTQWPUXURDNUVWYLB9067FB@GGOk`LRT_RHJJMLLNOMIMJHJN[\`]YUTPPQW^ZWUSOGNLNNROWZW[_[ZXSRRPPOOIKECFDJKNSSSTV[VWSTRZVXYZXYWYW\][Y[\^W\ZWVRNTNPVUQUXT[TVURUUQWQRNNNQOMNOSRQTVYVVZNSQN]hiZ=:56?EMQMZTPZZMSdfVNXXNNSUVSLEIOXZ\[][XVOWYY\ZXVMNSMOPNTRTYXZ]\]QRLKMLJIFKGEEJJOSWVX[[ZUZYTUUVWWZWY][]\XZZY\`[WVUUUQROSTQQVWUTXTTPSQRRRQOOQOPPQUTSWWSVXUXRMPegg`IA97FPTLKURTUUEEeiYTSZZV\ZWVOLMISXVSWUXZV[W]Y^[XSRNQOQOPUUW[\\_YUMNJPMILIDHHLHOTUUZYW[ZXVVRXSXYX[ZXZVZ[XZYZ[\[WXWSQNORRSU[ZVZUSVQVQKRPMOTMLNLORSSTSYTV[XTUOR`Z_]D@JJNSLRD=SWRTHK^_aVRSZ_^[QPOIJPW^VYWSWX\[]^V\Z\ZTRVRPPUSUW[Y\YYSRPKJJGHJFEKMQQQQVVZ[\YWWUVQTUVZVX\YY[[[][^V\ZWXZQSPSSVRXWXUVX]TTUNPQKLMOKNPPNQUSURTWV[]TZVUYYd`C?NPRILHBLSPWNCKX\]YTW]\\YWRLHOV`b_XSVTXY]_ZWXXUSRURSQWVTTTV]ZY[TROHIGEIGKLKMQTWW]\[X[WXWTUTSTWYUYW\XY\\ZY[\[[X[TTQRQRQVTVRUWSUZRROLPJKQLLOJQQPTQTTTZUZYeeaZTNUUPNURRMPWUYSOUUMT_WNQY`VZTU^YSMNU_b_YXYXY_]\]][VWSPRRXW[STTTXV\^XTPRHCIHJJKOQPUUYX\][\XWUSUTVU\XVWXWZXZ\Z]XY[\VUQUQNSSQTUSUVXRUTUTROPNQPJHONNQPTVSR\ZZU[WcfabNQWOUTVMMLV^S]]WTYUPXWRUbdZZVV\ZYXQR]`\_[Z[Y\][`^^WRPQLRVZZXUTSTY\[YURRMIKJLOOQUVTUWY[XX[[XXTSVUXWWTTXUV[Z_]\ZXU\WSSRTPRQQPTUXTVVYTVQSORPOIONPJQORPVVWYVVTWUdbe`UQ^XFCHIJDTJOWOOYY^\[XWXhoidYT\ZXVNJT\^^]]\\XY[\ZWWQQPSTVZWWORNTVVYUTSNOKHFJNSQV[TU[YYWYXZWWRXTUSSTUWXTXWVYZZ[XXUUUUPRRROQSUTTVVSTQUSQQNOIMMNNOQQSRVVWX[TXWUW[ccUR`_DFDIENLPSSJT]ZeeZXSXimnbVX][TQNOTU\^]\X[WZV[\WSOTONOTUUSROMUSXRTSTQQMNKQORTUWSUWTYVXWWXRTVWUUWSSUXVSVTWZZ\WWWVSRSSNQQSTPSQUUTQSSRMPQQPOPNQPPOUTUZSSVXSVSUSXXSUTUNPOTRPLRUQPRWSXXURRTT[YVUVSVQURPTVVY\WSYRUUUUSQQPRUQRQUVSSSRUVURUURRMPMOQQVUVVVWTVSVYVQTSVSVRRSQUXVTVVZXWUUVUWWVSOOMPTQSUVQWTRWROUTMOOPMPMTPPSQXUSVVUVVWVSORSTRQQPUSSTSUSSTSQTSSQVTNTOVSTPORPSVURVRTRUVUUQPUWUNTSQQPQUUUQRSRPUVTQPPROQMSSNTSVSRVUURUQTRWURTSQRVTNSVXRSQWVVTSXTQTQNWOQQRQVSWTUPRTSNSPTRORNQQTPUROUXQXWTYVTRRRVQSROSRVPSSUPTTRRRPNSVTSUVTPRRTOPRSRSSRTSMSSQUTSUSSRRSPUQPPSPPSOSTTRURTRSMRSQROSPTURTRUSSTSTSRRTVVROTUTUTNSTVSPRSUSTRPTRTRTUQNWXQPQRRRPWTNRROPOSSSRUTPURWSPTNQQNTQQQRRRQSSRTSUSRNVTPUQQQQQUSTSQPTTRQOSSSRPQTRTSPSRTQQPSPQWSROPPTXRRRQUPPSUUQRTRTUTRWSXSTUSRPRSRWQPTUTUQQSSPUSSUTVRQQQSQPSNURVSSTVPSNROSOPTRTPTSSTURSSTTXURUWORTLQUSPRRUTSRPRRRQQPSSNPTRRSRQYTRRQPQUQRQSRTSQPRRRSOQSSWTXSRPTTOPTPPTUQQQOORRRUWRQSUVTPTQSQSPRTPRVRUTTTSRQPQTXRRQSQQNTPQSQWVRRRTUOQRQUSPTSRNRQQTPPSSOOVUNPOVUQWPORPVTQNSSTPSSUSSTMQSRRRTSUSUUPTSOURSTPRTTQQQSNUTQTURQPRSLRQRQTTRTSQRUPQSQRQTOTQUTSPSRRPVUTTUOQTSTRSTMPTRPURSRQRSTSTQTPSSSQQSPVTPTUURQQUNRSUQRROTPVRSUQTTSSQUQRVTPTRSRUTSTORUSUSUOSSRSPUTSTSQSQTPPSTTQPROPRRRTQRSTTPRUQSQQNQRSUUPQRTQRQUTOQMRQTRTRRQRQRSQSRUQROUTSSQRRSTSQYRQQQQRUURTTTSSQSVRQUQSOTQUQSSWQSVRUVRTTTRORUQRURSRQUPUPRTVUTQQRRVSTQRTOSUSSRWTOTTRVQRWRPUUSSUSRQSQRUVORRQTQSPRSQROTRQUQRRQOSSOQSSQSRSTSSQPQOTTSUVRSVQLSTSRQTOQTSSRRVPURPROTSUPQOTQTRRPSQSTTQRSRQTRPTVUSRRPVVQSQTRROSQTQQSOWRTQTSORQSTTQQTTPRRQSPTRRQSOQTPTSSRPQVSRTTPPWQPSPPPUTRSRQPUOQRQPRPTUPRUTPSQRUQTSVSSQPVQSSRSRPTSRNTVTTPQQUQUSRRUSUSQPSSUSRSTQPRWTRUUNRSQQTRTOSPSUTUURSRVRPTSSQSSUOQRSUSSOTRRTTPRTRRTPSVTVSURPRQTRPTQVPPTUPUSTRTUPQLUVVOTTUSSOTRQRUTUQQQNRRQRSRTUOSSSSSTPORSPUQTRQZQRUUPNVTSSSORQPNQQQOULOQURPOTTTRTSUTPRORQPURSOSPPVQTQUQSPQTPRSSTQPVORRQXRSTTSPSPUTRPRPQSVTPSPRSVSTRUQRNQTURSSRRPTTTOQTXNSUTPQTSPQRQROQRVUSSTSSRSRSSOTSQRQTSRRTRTRWWSQSSQRQPURPSRTPQTOSRRNSROUSPQQPQTSNTROTQSRUSVVQTTSWSUSSRMTSSPTPNRTTQNOSUXQQTSQPSSQPPQSQPQRSRSQQQRRQRSTORPPTTTUTORPQOSSTTTQSRTQUTQQTRURPUWSPPRQRQTSPSONQQQSPTQRSTNQPSSUWSRSPRSSTQRRRSURVRMORTRRRTPTUTRVVSUPQVPSSSQSVSSPQSWTURQTRSSVSSURSTRTQQTQRRTNSURRSSRTQTSYQQTTPSSRTRRTPUORSQRPUQQRTPQSNRRTPRQUTSTRNRSQUQXOSUPRSURQRPPSROSTRSRPQTOTRQSPPSRRQOSSWPPRSORPQWWRNSWVQOSSUSQSUQSPPUUTQUWURRQQPOUSOUSSWSTQSPRTOVSVTOSTQRTRPQQOPUOQTSUVNUTSWVRPUQSTTUPTQUSUNSSVQURRRUORTPOVNORSQSUTUUSSRQPSQVTQQPOQNUPPRUURNRQOQRTMUVRRRRSRUUQUTRPORTPWOQQPTSURTOSSQSPRTRRPQRQURTMRWSTSRORQSPNQRTRRUPQRSVRQTQULRPRTPUSTTSRTTPPUUTWMQSPRQRRSOTNRQQVUQPQTTTPRSTSRRTTTTQRPOTTRRRSQQTTPQUQRSSRVSPSPSSRQQTORSSTOPSTTTRQSPTUTQSRSMRQLTSQOSRSRSQQTRVOSPRTOPSSPRTSQTSRRTXURUTQPPRRSSUUOPPTTTQUUVPQORSQRQRUQRTRPPRSPSURQQOQQSSPQORSSTRQPRQSSRUTPSRTPTSSPURUSTSURRSTUQQOTUSOQRTTPTSRRWSTQWWVPPSVQUSPVVTRRPSRQQSRRPSNSSPPTUTRVRQPSOTQRSRRPURPQTSQRVOLORVQTPUSUPRTRQYQVSQOSPPQQSUQTSRSRRRRSSRSRQNTLUQSPSTOSQSQQRQQRQSSUTPRQPTRUVQTTTUWQOUSQTTQRTRWQRRTRTPQOQSSNURURSRQUTUUSTRYSOSTUWTQRRPTNRTSPSRRRNRRTRTURQQPQSRRTTVTRRTTSTQSUSQOTPPTQRRRRUSPOUQOTQTTSSWOQRSSPQSTPSSTRSSQSSUQONSRSSOWTRSVTRSOSSTTTSSTSQSQROPSPRSRURSQSSWSPTSWRSSOPQRRSSSUURQSPSTTRPSQRTQRWRUPRQUVURPNTRRQQSVPTTSQQQTQUPOTOSTPQRTUURQSSSVSQUOORUSPWWPRUWRRQSQVVTUQPVSQQTROVRUROQTSQRTPTQRTRSRQZTSSSUTUQNUVUTSVPQPQPSUPQVQPTRSSSSQSQRRQSPTOQUQQQSVRWTTPPQQRSUROVSPQSNVRTSQTRTQRSQRRSTSRXRQTTVVQOSTROQRQPSSPVQPQTRUTPRNUTPWOSUWUSOURSTQSPRTUUTRVOQQTPTQSSRRRSRSRTNSSTQQVQQVMNRUTQUUSSORVQPQTPQQSUTSQSSSSRPSSPRNOTSSTVSQSVORTRRQOPSQPOWVUSRVMTUURQRRSUVRSPQTTTUQSTOSVSNURPTQSUQPPUTQRTSRTRSSQTTROPQQURTOPUOQUTPOVPQQPSSQQPUPTQVUSRTSSPTTPPTTRSSTRTORTTPTTSVRQSUQTRRPUSSSSPRQQRPRSQPRRUQUSOTORTURQSTSSSSSRRNRSRPPPUQRPRUPTSPRTVQSNPSQUTUSTRUURTQVSQUQQPVQVQSQUTQPRRTUPQPRSURRSTRUUPUPRTORSQTOTUPQSOQSSTPQUQOTQQOPUSRTRSRRVTRUTSUTRPUMPNOTVSPPQSOSSQSPQRUNQQPORTQRRRQUUWPSUTRSUPSRRRUSRSVTUWRRSTTRTTQSSQSTOOOUUVSQSURTVPTTQONOUSSTSQSQTQWURTONQQRNNORTPSUQRQPQSRRMSRPSRSSQSOPQSPSRRSTQVOSPRORTPPQTVUQRRORTUPRUSQQYSTQSRXRQSSUSSVTNOURSPQVOQQSRRQRRSRSPQWPRSUSQTUQRSSPURQPTRSRTRSTOUPPROSPRTUTQQORQRUNSUTUTPRQOVQTTQUUSRSPRSTNSSQRTUSSSSUMUVNQORUNSPNSTUQSSQPTSTURTNPQSUTTRRSURUMRRTQPORPQRTWQRSPPRUQTTSRSSSQQSTRTTPPVQSQQPQQSVQMTTRWRPTSPTTUSTQSPRROSPRPNUQRRSUSPTVSRTONQROPRTRPTNSRUPQRPQPQQSSRVTQSRQSTQSTSQQTRUTSUSSPROTTQUTTRRPSQOVVRQUSOVTOTRRSRQQORSQSROPXPPTTQSPUSQPTRRSUQSQOSOSRRTTRRSQTSRQUTPPQQVQTSTTSPUTUPVQTRPTSVQQTRQSPQTPSTTPSTUSSPNQQTQRRTPUSRQUSNQRVTTSQTPVRVSSSTSRSRONQTVVSRVVPUPUSUPRRQTVQNWTTTTRXUSSRQPTRTWSSTRRQPSQRTRRSSTTQSQUSQRUTSROPPSURTTWSTQRPVTQRROTSSQOSTQUTRVTTRPUOWTRQTSQVTSUSQTRRTVTSSVOQUMTRQRPQTURORSOTQQQQTSRVQVPVRQTOPMQRTUNQPQSNQNRRRVRSORTTPTPRVPRTVQPOUSQNRQUTTRVRPSQQYRUSVTRQPQPTTSRUTOTRTTPVSSQRRSPRQQOPTURSSSTTPUSUQSTRPRUUQTSQQPSQSVSTQRUQQRSMOPTVTSPVPTPPUWOSNQOWSRRWSQSQORURUPTRRUSURTPQQQTRROUUTURRQOXRUSSPSTSVRRSOQRPQSUSTVRTSPRQSQTVSOQRRVRTRPRRSSRRPRSSWVTQMSOSQTWRUTTSUNQQURNMRRQUSMSRLRQVTMQOVPPRSPNQOTUSTSSTSPTQUOTTRORTQURSSRUVTUUPUUTRTPSSQPQPRRTSOUSTTQQVPSSORPVSTQUTNRQTTNPWUSORQSQSPVQNQRRQRUQRRSQRRSQPTQVSONQPQTUTSUPUUPPQRPQPTSSTSRQTQTSTTSRSSXTPTUTTQPTQQOVURQSNTRPQSSPQMRRORSRTOVSPPQTPTSUQTPQQQRURLRUSSTTQSVQTPNTURRTSUQNTSPSSQTQSRSQSVLPURQQRQQSRSOUSRPTSSPSUUOVSQSRSOQTQUUQRQPPQRURRSRUPSPPQUSRQRRQSUSSUSPQSTSUQORROTOSPUQQRSVQURONQXVQSRSURPUSPTSQNUUSTPSQLSRSNQTPQQQRXVUQQSPURVRXRPSOURSSRPPTQWNQRUSPTRTXRSRTSSSRUQUTRTOVSRPSUUUSVPTPQQUPQRSWSPUVURRNSQRPSQPPQTRWRRTPUPSSTPNSRRQOSPQOQTMUTQSTRPSTRSPQRTTPUQSSSNNTTTQMNTPVTRQTSRQRRRSOOQUNVTQRSPRQRUSPPSRQORQT