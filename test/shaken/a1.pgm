P5
200 100
255
OJHKCAJQZ_^]\ZZWXWWOKONIRMRQCICCGFKID@CDKNKJCINLGFGIQTMGAD@ABEHR]db`^bc_XUTTQNPQTTWY[YVPGFEGFDFJPRUTTQPNMKMNQPRSRUSSQRPSRTXYY[[YYTRUTRQOQNQQOPOPNPPSQRRQNOLMNMMPOQSRTVSTUTTVSWTTTTRRTSRQRPSQSQRQPOPOPPNQUSLLFEMSYX\^PPPR`\SGGPTOOV\YPIE@CFJHEA>>FDHOMIOJEEFGJMQJHE=>@CEMZa__^``^[UWVRNNNQQUXZ[UPIGGHFGGJNSUSRNNMLLNQRQSSSSTSSOQPSUW[Y[YWXUSSRRRRPRPTRRQRQRPTTQPSSPQONOOOQPSRSUVTVTVVSUWTUUSQRRSQPRRSTRSRRQSOOQOPVYROLMPQX[Y[QIIOZVKBDPRWNS_]UQB<PMICDKD?DCJLOMNNIGFGIMTRHC>>?>@JTYZZZ\]][WUWTROLMNPWY[YRPNNMIIILPSVUROKLOPPRPSRUTSTSRPQPOSVVXXXWVTSRSQQRQQRSUVUTPRSQQSSSRRQRPQRRPSRRTWVUTUVUWUSUTUTTRTSSQQRSRTQSRQTQRPPOTVPLTUQQSWRVTPEGOMMJAGKSOO\\KNLH`\ae^aSH>?FMWYWXVOLKLQXTEBGGB>BFJKNRWXYXWUWUTTQNMLOUX\\YUVUSPLKNRVXVSPNNPQSSSRTTTUSRSSPPPPSTUUUUTSQPQPRPRPTSVUUTVRRRSRQUSQSTUTUSTRTTTUWVWXVTUUTSUTSRSRUQQTSTTUQTRTSQTRQSSSNQZWRUSSSSXSHFLOOWOIPQLNRYHMNL]hgeabTLHDHMSTZ[UWOKPUZPCBKLDCHFBCGNUSSSSSSTWVVQNMLTX\[Z\YZVPNLQTXWURPMOSRTUUTUSUVTTTSQROPPPTSRSRRNMMOQOPRSUTVUUSSRRQQRSTTUYVTTSSSTTTVWWXWWVXUUTVUSTRUSSQSTSTTTUVTUTTRTTVZQWa^URLMUSVRGJ\ZRYT[SKCKHTTVV[_hmdWXSUKFFHRRVSSUKIZ\ZQDBEJFIKIADIMPQOOOSRVVXVRONNRWV[XXYXTQMMPUVXVSPMNRRVVSTTTUUSUTVSRNNNRPQQQMPLPMNONNQRSVWWUSSSPQPRVUUWVWVVSVTVWVXXXYYXWXUVVUWTSUUTTSRSTSUUTVSSVSUUS]_Z]dc_SHLTYYQKO]_VNUUUKKMIONOTTaika[ZURIJIJMMNOQSIJYXVOGEJHGFIGBDJKIIHJMRQRTSQPONORSSRUSTVTNNJNTXXWSQNNRUWYUUTSQQSSTTTPQNNQPROPONOLLONNNQQSRTTSSQQQQQSUWVXXXYXUWVVXWWZ[ZZZXVWWUUSUTSVUSVVTVSUWUWUTSTUTTdiedca`YPJW]SSRRQGBDILA@S^QUOJOFcebcbad^VRNNBBFKSSEFQSPONQPNJHFD@?EFCBCFIMMOMLKKNPPPONONOORPOKLOSVWUTOMQTVYZXVSRRQPPQQSQNPOQRRQPOMMMLMNLNONPQPSRRQRPORPSVXXYYXWVVWTVWWXWZZXXUVTTTTTUTVWVTUTUVTWXWTUUTUTUdigc[[^^QQXTWUONJID<D@:=^`QTLKOIZ^igc`ebZWVSB<EEQRCDQSQPNPONLHFC>>A?@?=AGKMLKHEHLQQOLMLLLMONNLMPSUTQSQOSWXYZZWTRPPOQORQQOOPSURSQPNNNLLMNMNLONPQRSRQOMOSRUXXWWVUYVUVVVXXXYXWXVTTVUWUWWWVVUTTTVVUUWVVTUSTT\`d`VUXTOQJLQQJIF?@DF?>>V[STNQSU]ecbe]ccKLUPIHMLKPGJSUSOKMLJJFEFB??@@B?@FILLKHEFKRRONNOPOPQNNMMPPSRQSPQSVYZ]XXVQOOOPOQNNQQRSSTTSRONLMNNMNNLOOMPRSPPOOPPRRVUWWVWWVVUXXXVZXXYVVUUVTVVYUYUVVXTWUUVTVTUSSSTUY[][RSYPIIBFQONPEA=AGDA<PRQKQMPS]^WYYZfcIHSPKIMGHGGFRRMNMMLNJLJIHIHIJHEGILMMNIGINSTRSTSSUTQOONONOPOQPPOTVY\\[ZWQQOOMNLNPQRSTVVURRRPOMNNNPMNOOQPRQRQOQPPSRUVUWYTWUWXVWWVVYWWSUURSSVWYYXWXVWVWVUWUSTSSSRRSPQMNPV^VB<;B@ALIE=9<ACC<@GCBMINKHE;?JLEHNKKRKLHAA@DCKICGSXUTWTRUZ\YUTMLKIIILKJJNRXXVVVY[[\YTPQNPLMMLOMMSWZ^^[YYTQPOMNMMPTTUSSRTSSSQRQPQONONOPQRSRSQRPPOQTSVUUXXWWWUTVUUVVWSURSQSSSXWXWXYWWVVWVSUSSUQQRSQLICGPUXVA;=C?=LC>>@?FKGB?ACAOJOA?D=6GGFIQOMPOKEAA?@@DEBFTWWYVZY\_cf`XTOLMMJHJIKOVZZYZZZ[_^\XTSOOMMMLKKLQTZ\`\\ZTRPNNMLPPTUVTTTRRUQTRRSPPQOPPNQQSSSTQQQPQRSTUWUXWUWVUUTSTTUTRTRQSRSXVZZYXYVVUTWSRSTRRQQPOMH@@KSVQC==?:@C<69;>?:=F<;<<IGJDA<?>MHMRZXOSMGJJCDEFFIJMOQRQPTXZ[`cbWPLKMLJHHGIPVZ\[]^[_``_ZUQRPMLLLIIKNSWY[Z\YWROONMNORVVUWVTRSUTRRSRTRQQSQRRQSSTRRSNRQQSTVVVYVWWUTTTRSTTSSPPRSSSVWXYZXYXWVUUTRRPQOOPPQKE<<ITUSIF?;:<@@6=;@:9?EE:9<G>NIC=BAHEQUZVUQIEGJIHFDINJJLNRLINWYZY]\UOHKNNHFDCCHSWY]^_``_a`[WRPONMMLHGGLNTWWYVVUPSLMMORSUXXWTUQRTSSRSTRSTTSQRTUTTUTRTRQRSUUUVVWWVUTTSSTUTSSQQQSPRUWWXWYYZZXXXUUTRQOPRRPODBADOUSQQSJHKGDDIIDHE?=ALJIQMERXJKJPQKTM?DFGC??HSTNHDFBBGJIEGLUWWWWXTLHHKKGB>=?CNTWX]_`^\][[UTPOMNMKIGGJOQTTWUUTPNNMMOQTTVXVURSRPSTSPRSUTUUVUTSUTUUSSSQSRTTUVVYWVXUTRSSQSRRROPQQSVUXYXZ[ZYVVVUSSRRPPQPPQIFEGSTORUUIJOLHBGFBDCH?:BHSNQLPZIDQOKMPL?AIFC@;HX[XNGGDFIG@CFMVUUWXVQMJHHGD?==>CLQTX\^^][YXWTSPNPOMLJGFJPOQQQQRPOLMMNPRSVXWVVTTRSQQQQPSSVUUVVVVVWUTTSTSTSRSTUVXVVVRUSSPPQRNPOPPOSUVWZY[X[VXWUUSPQQPQQPOSTLBBPVVWTMFGNL@>?<FF>E=?B?JFJLOOBBBDLHRUJICEIF:APWWRPNKHDC@BKRXWX[[YSPLIEA@A>?BINSSX[\\[YWVTRPPLKMKJIHJKORRQSQPPMKJKNQPRTVVUUVURRQPPPRSTWVWXVWVVUWWVTSTTSSTSTVVUVURUSSRQRQOPOOPORRUXYXYYXXVVUSSQRPQQSQOROJDCPW][QLMMNRKI=CII:EEF@COJHHTNBGC?LQSVMHFFFHA@LQVSONLFAABFMUTUX[Y[VRPJDCDEEGIORRUXX[YVSRPQONLJJHIHGJMQRWVUPPPMKKLMNPSUVTVVUVUQTRQRQPSSVXYZXXYWYYXWXWVURQTRUTSRUSUSTRRRPPONOMORQTWYW[Y[YVVURRROPQQQSTTTBD@ENPZZWY\]\]abVT[P?HAGAA>BOTWSKFKPXZY\MNOO@CDGLQXWOKJFDEIMQRNRW[Z[VTQLIHKKMOQTRRQTXZVQLLLMONLIGDGFHMNSXXXVSQMLMLKLORSTSUUWYVWTSQPNPORSVYXYYYYZZYYYWWYTTOPQTPQQSRRRTSQPOOMNPPQRSUTXXXXYWVTTSQPRRRSRSSRT@DEJLNSW]\_adghi]X]YMJHGBGC<VZVUHEPYXYZ]NQVQCBEEMW\UOIHHFKNQVTMOV^]]VQSLJLMSTWXVRQTTXUTMGGGJPOLJHDCDHJNWX[XTRQOKNLLMOQQTUUUVXWWURPQOOPQQTVXZY[ZZ][Z[ZYXUTPPPQOQQPSTTTSQPOPONNMOQUUVVYXXWVTURPOOOSQSSUUVSIGJNPQWZ`]bimh`ZNLSSHFDBBF==O\WONOMOT[RTRTRSNJLJOV\XNKKINOMQWVOQX_^ZUTSNJJNRTYYXTRORRUUOHFIKNOMHGEACFKPTWWXUSPONMOPOQQTRUVVWXXWTQQNMMPPQSWWYZZ^[[]]\ZYYUSPOMNLLOPRSSRRQROPOPNPNPRTWYYXYVURRRPONQPRTTUVSUKJHKQTXY`b`fiaXXKHIM=A;?GAEDNTWUVQURYZVRPSLNPKNPTUYVPPJMPOQPUTNNV\\WWVUOLKMQSVZZYURRTUSOJGHJOONJGCCDEJNPRRTQSONMNPNPRQQWTTWXWYVTSONMKMMPSVYYZ[Z^[\[\YXXWSPOKKLJMMPQSSRPPOOPNPNQQUTVYYYUWTSQQOOPPQRRSTSWUONLNSZY]][VTZZSPMH>=EEHJWUXVOPKEOSNMKNRNHDDEACDINOTYYXTNPQQNOOIJOUVVX\ZUPPRRQTZ^^ZVVVYUQJGFIKNLHGFFGHJLNNNRNMONNQQPQRTRTTVUVTVUTSPPNLLMQSUVXYZY[\\][[XXUSPOJKIIMONOTRPPQONMOOPSTSUVXXXVUURRPNONQOSTVVUWTQRORRVV[W[OMPVQJGI??LDGN^Za\UPFJKRJGHKVO>?ED=?ACKLOW[\VQPNPNLGDFLQPU\``YUQTSRT\]^][XXUUPLGEHKMKLGHFFIJJLNNOPOOONLORQPTTSTUUUVUTRRONLMJKMPRWX[[Z[^[]XZWXURNOLKLLKONQQRSRRPQNPPPRUVWXWYZXVTQRONOQRQQUUTVUVRVQOMP]]VRRSGHSSNPDIIEIQd]_cTLGK=EPPNMUO?<<@B;>CHLRTVUTQKGKJDA?CNTVU]aa_XTWWSRXY[\\\VUUQMJHJNOMKIJKLLJNMOPOPPPORNMNNOORRUUVTRSTRQQNJKJNNOTVZYXYYZ[[\XWXTPOMLLIMMOPQQRQSPOSSRRRTSUUWYWZWWTTQOPQOPQRTUVSWTSUNJLOY\QIMOHHZWNUGEDGMRagcbLIIP@DSTVRKJ@@<==;?DFIOPNOOMIIKGB>?COVVSX\^[TUYWPNOQUVZXYVTPQNPQRSTONKMLKNQQPSSRSSRMMNKLLMPQSSUQQRTQQPNNLNMOQUUYZY[ZY[ZXWVWTPSNMLMMMOQRRRRSRQQPPPSSTTWWXZZXVUTSRQRRPRTTUVVTTUVONOKNMA;FDINFJT[SVVRQRRZ\]]\UXIHLKVSXOYRFC@?EKKJLPD?EGJKJHFA;CMTPNNPSRPRSQLHJLNQUVTTSRSTVW\YXTPOOMMRUSTVUVTRTPOMKIIJKLRRPRQOOQQQQOOOPPTUVXYZ[ZYZYVVVUSROQOPONPPSQSTRPRQQPQQSUVWXYXZYZYWVUSRRRSTUVVWVTTTQNQPOMH9;BFGDBEZVXVROOKRWRQU`YWHIIPWSTSZSHECHJIKKOM?;@GMMJGA>=BORPKKNMKKMNLIEEFIMNPTSRVXZ[\__^[TSSPPOTWZ[YXXUTQOIHGGHKNPQPPQNPNPRRQPQSSUUWZWYZYXYXXUVTRRSPQNQQSSSSTRTQTQPPSRSVVWXYZZY[YXVWVTVTVWTTVWUTTJKQRSQMI;;>AC=?AKMY[SZ]ULJILZ]W]VPUU`d]YQMLKIJHEHKOL@?CILKJF?;;APTPPMNMJJIIIFIGEFIJMPQPSSZZ]_``ZZXSTRUVY\\[YXVVPNKGGHGIKMOPPPQPOQRSSSSRUUUYYZYZZYZWWUUSUVTRRSSSTTTSTUTRRRRSSSSTTXYXYZZYXWXWXXTUWVVVWVSTRHISUQLJF:>B>9;EEGNUPO\ZUGNOISWTYQPVSacZULSUVQHJKHFJKABEJLKKCA:8>KQOOPQOPKHEFFHIIFGHKNNPPTVY\_^a^[YWUUYX]^]ZYVTSQOLGIIIKKMPPQPQQQPQTTVTUVVWYZY[Z[XZXWUTWVSUUTQUUVSUTTSSUSSPQRSTTUVVYXYZ[XZZYXVVVUVWWVVTTRMIKKFA@?CHKE<>IDCBKKF@<AQTWWUMMJLETU^c[WSV_b[USQC>ACA?HMQNGDA;67DIGIRUPMJHGEFIJJGHJKJLMNQTUY[^``^`\YWY[\__][URSONKJJJKJMMNPPQQRRRQQUSSUWXXYZ[YYZZYWVWVVUVWVVUUVVUTWTUUVUTQQRQSUUVYYXZZY\XXXYXZXXXVVWTUQTKIHHB<=;JJNKCCEE>CIH>>;9TRRUXKJHNI\UZ]\TXZ]a_\UTE=EIEEMNNMLEB=9:CCBFOTRLJIGHCJHMKLIJJHKMOSUZ[]`aaa_[ZZ\_[][YURONMIJIJLKMLLMNPQPRQOORTSTVXXWZXYZYVYXYWXUXXVZXYWVWWXVWVTUURRRRRSVSVVZZZYYZZXYZYYXUVWUVUTSRLMLIA78<KLPN@@;CAA868<>DYWWYZTBGUSPJUW]WVTUX^c`]MGIOPLJJIILJC=:=BBBFMRPOLJLIIHJLLJJIJJLPQUUTXZ^aaa`\[ZYZ\][XSROONLJLKKLKKJJLOMOQPPQQQQUVVVWVVWWXYWXZZXXXXZZXXYWVVWUVUTSTUQRQRQRTVUVXXYXXZXZXZYWWVVUVUSSPKINL@<<?LTQP@@<E@>?@D@>FOQVXPWMMT]RNTQ[VTUWSZ_a]OLIMTSMNIFJGB??ADDDEJNMOOQPMJLMQNNJIKNNOPSRRUX[\b__Z[Z[Z\ZYWTPPNNOLMMMMKJJIJIJNOOPPQSUSRVTSVSTSVWYZYZZ[\[[^[Z[YWXVUUXVTTTRTRRQRSTVTVUVXXXUZZXYXVVVSUTSPQFHOOHFJIV]WVMPOTZY]\WX[UI@IMMQE@Z_aaY[aUAARUUSQQUTOPXZYSHDEJFECDFEEBEIILNRROMOPPOJKIIOMONMMOPUWZ[]]ZXXWYZZZVQPOQQPQPQPNMJGFEEJJKJMPOSTSPQPORQPSTVXZY][^\]\][\ZXXXTXVUUUTVRTOQQPQPQTTUWVWYWXXXXVVUTTSRRQOIKOOIHMP\^UTPUTWaehg_^aYCBAHGKFBbci^XZ\O<@LPQOPOXXUU`_YSEFHHJKHFEEDCBDCJPSQPPPQQOJHJKNMMIHHMLPSTUYYXXYYWZZYTSQQQRSTTSROMJFDCDFFJKLNPOQPPMMLNMNQSUUY[]\^^^]_^[[[ZWYVUVTUSUTQOQPNQPRQRTUTUVVWWVVWUUTSRRQPPWSPPLHNMSSQWLPPWdbZdb]bb<6>D?=PMhdf[_\eXEFDBHGGJWYX\da[RIEJIGHJHDA?ABDDGKNOMORRRMJGHLLLJHGHJKOPPTTTSUUVYVVURPNQRRXTVVRQPIFDACDEIJKNPNPRLLIIIKKNRUVX[[]]_^\]\[[ZWWVVTTUTSRQRQONOPPOQQSRSSTUWUWVTVTSSQPOQOXTTRMJMOMMRVTQNUeZZ\aaf_:?<:==IVa^]Y]Ze_JMEBIHEHTYX\_`YRHEFGBDHHHDBEEDDGKKKJMRTRMJHJKKHEGDEHJKLLNQRQRSSSSRQOOMOSRVWWWUUQKGFEDDFIJJLMMOLKIIHGIJNPUVYZ\\__^^[^[YZWUTUVUTSSSQQQQPNNLOORRSTUVUVVVVTSRRROQQONRONOONIHNOSX][SX`]XYUQSTQRFC>>EBLFUW]`j_VRPMRPJJJHOOVWSPIHFDBADDKLLKKJKJKKKGKOSSMMLJJJGCECCJHMKLLMNNMOPOONLMMOMRSXWXWVUPMJIFEFHJJLKNKMJIHDGIHJNPSVZZ[]]]\\[[YYWUTTTRSUSUSTQPPOOPONOOQQRSTVVUWVSSTRPNPNNMRKKGKNMMQWTX_[UT^Z]][TGQRNHILG@CMDVW[]d_YSLMSSJFGFHJPPPOLIIGCB@BJRROJJLNMKJHNNUSNKHKHGDDCDEHJKMMMLONNMLLJJHJILKOTWXYXXUSQKJIHJGKJIJLKKIGHFFIHJMQSUXZ[\[[[ZXYXVTTWSSRTSUTTSSPPONNNMPOQRQRTRSUUSTSRPQPOPQONHEDJOOPXcZ\WY``YSTPTVBEQLSVI?ISZRFM_bb\ZYQNOQPLJLGCFFILOQQNE?=?IPROKKOONNLLKNQPMHFIHIEEEEGHNORRQQPNMKIHGGGFIHKMQSVWVWUSPNLKJIJIHHIHJIIHGIFGLNNQQSVY\Z[YYZVVUTUQQRPTRSTUSSQQQQMNQPOQPQRRRTSURTUQQPQQPQQPICACIPNKV_Z]WV\]UQQRSZKEPNQJ==MOSNHQ````XWVORRPMOPEAACEKTW[TKE@EJNPOKKRSNKLJKOQMLECEFDFHJLOSSYYXUTUROJJGFDEEGGHLQRTVUUVSQOKLJJFHHEGGHJHHFHJKMMPPQTVUWYWWWTVUSSPRQPQQQSRRSRPQOMONPRPQPQSPTTTSVTQTRQORRQOQA<>BFFFJLRNV\[[OVSY]_X^ZPIDCGJLRSNSUF>E@OWPPZYRNOMD?AEFLV_a^WMGHEHKMLPSRNIJIJNONJFACCCFLPUVX]`^\YWXRNKGFEGEFGFJKOPQUTTSSPNLJJHHFFEBDFGGHKIKNONSQSSTXTVTWSRPQQPPNNMNPPQRRQSSRQRPOOOQRQRRTSRTUTTTSTRRRSQTS>9?CCEFJMNJO\_WPU[Y[b_\[JGKNJNSQPWVP9?B=OVPRZWVSTQHCCCHLX_dbXOLHEHMNPPRPLJFHHMMNKGDCBFGMUZ[]aaa_ZXURMHHEDDEDGGHJNMQRPQQNNOMLKHIGDCCDDEHJLLNNNOOQPTTSUTSQQRPQQOMNNNLNNPQPSSRRRPPQSNPRPRQQPTSTUTSQSSTSSSUTA<BGGGCBKKGKY\UV^`aaY^aVGHQNS[PPLKNI49=;SXWURQV[YUNIIKMQV_e]SPTROPTPMLQMJJHJJMNPKIIGEEINUZ]`_dc`[WTQNGEDDCDEEHJHLNORPPPOMOMKKIIGFC@BAEHKLONQQQOPSRSTSUTQROQPNOMLKLNKKMPOQQRRQSPRQPRRSQSUSSRSRTRRUSSTUTWWA>>@DE@@GJIGVWURehb`UY^T?DGNXWJJGADA34=:O\ZXYU_]YOLKLLMSY_c^UTXXUSTQMJKLJKKHKKLKJIJHDFJMTY\^_a^]ZUROLKGECA@DGEHILONPNPONOOOLLJKHFFCDAEHJNOPSQRPRRSRTTTSQRPPOMMNKLJJJJKOOQOQPRSQSQSSTSRTVTTTSUSSQSSSTTVVXDBCAC?@CJNOHOUQNgb`[T[c]F?=DKLUZJHB@>A=EU]ZX][_ULB<=BCEL[cb\WV\[VPMJHHGEKLKFDCEEDFGDBDBKSX[\]ZZXSRQNKIHDA@ABDEHKNOPPPPPONOKMMLKKHFFCFFFKOPQTPRSTQRSSUTSRPNNONMNLJHIJIJMNNRSSVSSRUTTTVUSRSSRTSRRQSUWUVWWXKJEFABAGKMNHQXPO_dh\Q]\ZMC>=KOQYLFA@C>>FUZZY]`[UG<:=>BDN]ca\U[_[QLIJKJFCEGEB?=???BCCA@CJPUYXZWXURONMKHHFB>@ACFKNNPRQQQOOPNQOMNMMKJJFEFHMMQPSRSRTTUTTUTTRPONONLMLKHIHIHLPOQRQSTSRTUTTVSSTTSQQQORSUSTSTXWVPMFH?;<EMRIFSTLRadh^QOOGBDJ@SUTXLPNMIEIIUWXX]faZG<@<7;ES`d`XW[[YLFILLKIEEDA@<>?>>@CABBCIOVWUTTRSNMLMMJHFDBCDFIKNSSTSQRSROONNNONOONKKIKJLPQQSSRQRTTSSTSRORQOMNONMKIIGFGILKNORQSSUTSTUUTSURSQRRPRSSVSVVUVWNICC<9>BOOKHHJLL\`c[RKLEB>KJKRUYRUNFJNIH\[TV`cbZD<A?;?HR^^[WUVWUJGHMPOIHFECB@>BB@?ADEEFLNQRRPOQOLLJJJIIJGHHHLNNRTUUSQSROPOPQQRRRSTRNOLNOPRQPPQPPRSTSURQPNOOOONMMKJIFHIGHJNORPRQTVTUVTUVTRQSQPRRTTSUUVWWXEBA@>>:>OOEEB@KDHJPLLMJJHHHPOMQVHQNMTQSTVOSUX[\SE?@?EHHOTVZXOMKPMLJNOQOMONJGBDFFCBADKNMMLLJIJLLKKJIHIGIJMMOOPQUTWVVUSRPPQPOOQSTVVWUTRRPMPPPNOPPRRPPRQPQOPPPONPMKJHFEGEGJLMMPORSQWVVUVUVSSTSPQRQQQVTVUWVXA;?AF@;BTTEC@=MIENPJQQJJDMJQKFNRHFJKQRUTVNPQSY]TE<?EOLHJQV[ZNHHIPOJJPNPONPNKFEJHGEFGLSRPKIEEHJIGFEDFIFKLOSTTUVVUXXVTSQSQRRPPQVTXYZZWUUPROPPONONOPPPPNNNOMMMNLNKLKFFDEEGJILNNOORSUUUSZUVUUUSRRQRQSRVUTWUVB?>BFF?ESSJLEFMGBADCJQLJ?EIGQNLD<8AECLRMZXQYbc_[@9BHPMJNU]b^RJHJMMKHLNLNJLLLJHIJJGIJOTTPKEGDFEEEFGDBDGIMTUXXXWXWYVWVSSSQRRQRSVWWZZZ[WVRQNRNOMMMLNONMMNOLLOMNMMJIHIFEEHFIIKINPOQSTUWXWXVUSSRRSROSTSTTUVVUGA<>DB=?LLGIHJEFEHDHQLHIDAMFNLLC9:FFCMRR\]WUbd_\D9>FNLILY]`[QIIJMKGFGJLKJIJKFFHIMPOOPRTOIECDEDEDDFCDDDHNRVXW[ZXZZZXSURQQUQSSSUZX[]\[WUTRQNNMNMLJLMKNLMLKKLOMMMKJHHFFFEHIJJJKOPQRTVXXXXYVTSSSRRRSUSUSUTUUMEC?CC?DMLNK?:CEHJLVMJLGNFLKTNIGA>MOKMIOTVZ[\\ZZLHDGCCCLUZWULFGHGGAACHKHDDHIHCDJQUTSRPQKIEDFDCCDECEDEEILQVXZ]\\\[[XVUTRQRRSRUYX[\^]ZYUQRONNNLMLLLKKKLLLLNMMNLMMKIGHGEHHIJIKJMNORUXWYZYXZWTSRTTSSTTVTUVUUJFBACHHEKLKD63>AEBHJJCIHPRPORPGB<>IOMMHHMOW_]YXWSLHH@?@HPSWQGBBFDDBBCFGECCFGEBDJQWWSQMNJFEEEEECDFFFFEFFINRWYY\^]^\XWTRPQRSSTUX[Z^^[ZXRQQMOONNLKIKJMLMMMNNMMKLJLLJHHIHHLJIJJKMMQTUVXYZZYWVUUTUTTUVTUVXUUWHFDDIKB@HME;:9CGHFFCFJYTFGPHHID?><IMHOLNRUTY_ZVRQPNKB>>CMSUPC>@CFDFIHHIHEDBDDEGKQSVTQRNJFEGEGFCFGHGHHGILOPUUWZ\^\\XWTRQPSTVVVWY[\\[YVQQPNOQPOOMLMKNMMOONMMOMMKIIIHKJIJLKKJKLMNPRRWWYWYWXXWVUSTUUVVUTVXVWJIJJPNDFIJD@:<AEJLIENTTMBBJDDJHG@FJOOOMQTSVW^ZNORPJGBA>AKQUSDA@FNOQPQRQMIIFFEEILPSTUTTMKFFEIFGHILJKKILMNPRTUV[Z[^\ZWTRPRRTTXWZX\[[YXVTQPPPOSQNOOQNNNQPOPMMMLMKJJKLJLLMKKJKJJMNNPRVXXZXXYWXWUUVVWWWVWUUWUQONOORVWMNRIGHIRRSPRHPMI@GAFGIIPQX\]VRPRMKTVXRGGDC@ADB<BMSXWICGMVZZYZZXUQMKHGFLMQTVXWUQLGGHIJJILKMNMPSSTQSSTUWXYZ[XVSRRTTTUUVWYZ[YXVTPPOPPQQRQQQQRRQRQOOMMKKJKHJIJLMMNMNKKMMMLNPPSUVXWVXXWVVVVUVVWWXXYWTWOKKLQ]YIJMPOJJNPWOSEGLHEIBJRGJNVU]XXOILMMUVQPEB><:>CA?DOTYVKGIPX]__a]]XTPNIFGIMSTWVWXQOJGGJLQONNNNORVVXVVUSUUV[YXYWTSRSTTUUWVXVXYXWTQPQQSRRTSSRQSRRRSQNOMLIJHIJNLMMNPMOLMMMMMNOQSRWUYVTVWVWWWVVVXXVXVYSPIGKRT\YILSYQHC@JKSQKQKQMNEHORQSQT^XXTNIIFLLLMJGB>7:BBAGNTUQMJKPW[cdc`[URPLJIFJMSXWWUUTQKJGHMOOPMMNLTUYZXVVSSSTUXWYUSSSSUUVUVSUWWWVWTQPQRTTUUTTSTUQRQTRPNJLJJJJKLMNOOLOMNOKOOLNPQPRTTVSVVUUUUUUVWYX[XYWSOHBKQS[UMORQKFAEMRQPMQVNSSELSZWWTU]\ZNMOKHGEGGMIHC>@EECEPTTRPMLLRYaed`WRQQNNMOPRWWVWWUVTNIIKMOOQPNNPQVXWXVTSSSVUWVWVUSVUUWUUUTUUVXWTRRRQRRTUTTUTTTURRTRPONKJJKILMOMNOOOMNOLNNOOQPQQRSRTUTSVWTVVWWYXXZZVVQIAEIDIKKKGDJA=BDJKMIJVUTOHLBIEFPNPTUPXUOMPLGIOIJGHHGFCGQVWSPJGGOW`daYTNMQSWWVVVZYXXWXWRNNMKNOPRPPPPSVXVVUSTTTTVUXVVVUUVWTVTTSSTTWUUTRSSTRSUUUUSUURTTTRQOMMLJJJMLMPOPOOPOMPNNPOPQPQRPQRTRSTTSUVYXXX[ZWWTPKBCDAEEIKGFJFBCFFGHKLSTJQNE=C>FTTHGNOTUJNMNLHPIFEFIDDHKOTTTNJJKSY]^]WOMOPW[Z\\\[\ZXYVWQOLMMNPPNRSSURTVTUSQQQSTWTWWVYWVVVUVVSRSTVUVUTRTTUSVUTUSTRURVSTSQPNLJLLJNKNOONMPOPOONPOPQQPOOPQPPQSSSSUVXYXZ[ZXWWNMEFBCHKFKDHGDBCNTPMOORTE@OP::FFQZVUXWZXIJHFEHKKIFFCADJMPPPPIHMQX\ZWSOOONRU[\[][]ZWXZXUSONKMMNNOSTVTUUUSQOQPTUTTUVXXWXYXWTTTROQSVYUVTRRTUVTSUVTRSRTSSTRRONMLKKLKNNQONPQQPPPQPPPQQQONKNNOMQQRURUWYYYZYXWTJJGCECKIJNMOOLIKUWNILNOKBGMK>9HKORVVYZZYLIIHFHCIGGHFCCKLRNNMFIPTZ]\TNLJMRWZZ\ZXYZVVY[[YUPJKHJLOPPTTUSRPPPOLNQRTSTTTXVZXXVTRSRRRUSUYVUTTRSTSRSRTRPPUQTTSRQNMMLLLNMMQPPPQQPOPQQRQPPPNLNKLLOOPQTUVWZZX[YWXUCCJFFGKKX\[]\[^b_XQNSVRLPOWTT[WU[WRY\XNMUMLKKL>BIMJJEHPQMMOOLLNPY\[RKGHMSZ]][XVWSQRV[\\XPIGFEHKLRUUSRROONMMMOQRSRQTVVVVUVSSRRSTSTTXVVVVTTVSUSURQQRTTSRSSPPMNKLLLNOPPRTRRSQTRSSRRONNKLKLJKKPPSTTWXYZYWYWVDCHGFDHIX[X[[a]b^[TLZ[YUOJQTa[UU[^NXZOEOUOJHGD>DJJJLJLQPMLOPOPPSW]YRIIGMU\[_]WUTONPV^a_XPHDCCFINOQSQNNMKKIJKNPPOPPSUVTTUSRSTUTRRSWWVUUVVSRUSRSQROPQRSSSSPONKKKLMOORPSUSRQTSSSSRPPOMLKJKJKLNPQRUWWZXXYXXUFEGEGHKQ]^UVY[Z^WXID\XaZQLST[QXZGNJKGKQZUNPLC?>AB@GKMLHIMPQQMMPU\^[VONPRV]]]ZYTPONQU\a_WOGDAEHIOORQOOLMLKIJLMNOMMOPPWVUVTTSUTURTTTVWWWVWVWUUSTSQOPPQSRRRPNMMLHMLOOQRTRRSTTUSTRSRPNNKIIIJKKMPQRUXYVYXYWXVECFAGHKOZYSZ^`ZZTQLG]b]UTVROZXd`LGLMHPY^VSRQGEEDDDHNNICDJLQQPMMPVZYUSSST[][ZWUTPOQTVX\ZUMGFDFHNNRTPONPMLHHHLKMKJJOOQRWUTVUWTRUTUVWYYYXXWVVVVUSROMNOOPRRQONNMMIKMOOQRTTTSSTTSSTRTRQNLJJKGJKNORQTVWXXYYXXV<?>@CHFMSTNPZUQNLPOOTZVUJTWY_]dh[WVZ]_]^SNKQNMPQRTROIHFGIKMNOKILOSSTVUTSZ^[VRONOPQQRXUVROKHGJMOUSUTTRQNMIHIJKKJJKLOPTVXWVVUUTUTUUUXYWWXXXZWUTRSPQMMOOPOOOOLKKKLOPQTQTTTUTUUVWSRRRNLLLIIKJJLQPQUTTUV[WWWU;9;>EDEFUUNLRSMJQUSJWXRRIRRZg\edXRZXVZ__NPMLLRSSX[XQHGGINPNONJDEILMNTURU^^_YSNMNOPPQTRRPNJHIMPTUUWWVUTOLKJHIIGIIIKNRTWXWVUWWUUUUUUWYXYYXYYWWTSSSMOOORQQONNKLKNLOQPRUTRTSUTRTTSTRRPMMJKJLKKNOPSTVWWXWXYVV;9?DJGDAMONOMPPPNGJL]g_YT[QYdXUZ[UVTOZdbSRKHKRRPY[YNCBEJNQRQPKBAGEFHOQQU\_^YRQMNNPONLOONMJIKQSUWYXXYXVRNKIIGHFFFKNPSTVVTUVTTUUTVXWXXXZZWYYWVUSNPPOMNPPOQNMKLLKLNNQUTVUTTVSTSSTSSQPOOLLOMMMPNOSTTVXXYXUUTC>HLJJGDJMNOLOJGJBKMYha]^VSZ]_UNTRUTPVdaTSONUTPPXWTOHDIJPQRUSNGEHIEHNQPTWYZWQOPQOLKJJKJJMKIMPSTX[\[[\YUOMHGGGFEGHLNNQRTSSSTRTTTWXYYZ\[ZZXXVUURPPOPPOMONMOKKKJKMOQOOSRRTSTSTTUUTSQQPOMMMLMMPQRRTSVUVWXUUWRQVVJFADJKMOMQUTEACFU^\\PIRX[[SKRQKKPPWZYZ[]b^WVWRPRZUSRVXXZZUQONJHJNPRQRPRONMNMLKHEDDGGIJKNOQSX\]`_^YVQMJHEECFFKMLNMNMOQRTQQTVWZ\Z^\ZZ\[WVTRPPOMNNMONMPNLKLLJMOPPQRRRRSTTTTTQTSSSPPQOONNNNOQRSUUWTWVVTS[X`YKH@DGKPKSX\]MIFLVTVORL[WOKKNNSJJLOTSZ`^cec[VQORR[\YXWY[YVVWTSOLLLOSRQMLJJLMLKIECCDDDGHHJMPQUZ]__^[UPMKGECDDFGJLLKJLMOPPQSUUXYZ`_^][YWUSPNPMONNNOPOPPMMLLKLLNNOPROQRRTRRUSTTSRQRQQONNOOOOQRSTUVTUUSRTXY\\SLFJHGMMSTZWUMEIPPUMWWQJKMGH\bZYVR^[]XYY^[XXQPSTTUUSRXZWONWYVRNMMPVTPLIJIJJIDBCBCBACEGHHMLPUV\^_^[VRLJGGEGFGJGJJHJKKOORSRSVXY[]^]]][STRPOMOMNOOPPOPPNOLNKKMMMNONPRQSSQRTTTVTRQQQQPPPOPMOPQSTUUVUSRPOUWXXTSLNHFKNTQ]XQNGDLQTVXTIGMTOH\ebWZXc\WZZTXXXZUSSPLMOMOTTSMOWZXVQNOPSSLGFEFHFDCA?BA@@CEIGGJJKQTZ[]YXVRNKIHGHGGHHGFIJLNMQRSSVTYZZZ[Z[WUSSOOOMMNPPPOPPQOONMMNMNMJMOLPQQPQRURSSTQSUSSSQQPNQOPQROSTTTTTRPPVTSPW^[ZSQML^c^XH>A@IL]XJ@>DAIMJZ\b_d`c_[_\ZYW^]YYTLIGDEKKMLNQVZXUQSRPOMF??BFHFD@===???BGIKHHFIKTXZZXXURPNLLKJFHGFFHIKKNPRSVUXYWUXXXYVVRRNMMLNLNOPRSSQPPOPNLMMKJKLLNOPRSSRSRSRTRRTSTPQQPONOMPQOQRSQQPOPNWVORX_b^[TIO_`ZSHBG?LNTWCHBIIINN_Ygcfdba`ZSYWTXZ\[XQHCABJIJMNOOSWVYWSQNJD<<?EKHB@@>?@@BDHKIGGBFIOWYXXVWRPNMLKKKHGEEEJKKOPSSWWVVUSSTTRRQNNMLKMLMNOQQQRQRQPMPKMMMJLMKNMOQQQRQSRSTQSTRSRTRPNOOMONPQOPPSOOPLWSOQW]`^VQPT`ZPOIIVQX\\\RRPRQUYSbfb[ea\ZXO]a][W[USWUOHIFDFKOSNINS\\YYROKE@?AGLJEB>>@A@@DHILIEBBHQVXWWUTTPPNMOJIIFCDEIKMMPRSUXVTUSQOOPNOLLIKIIMMPQPRPSRPQROOMNMNKMKMORRQRPQRQQPRSRSSSSRPQPNMNMMNQNQQOOOMNTRONV]^VQPWV^_RUHLVRYS\[USRRZRYQZ]\^`^[UVR_`\\XXSRTVMJEEDEJPRRPPRWVYXTNJJGEFLPMIDBABCBBDIJJICEGJRW[ZWWTSQPMOPNMGCBBDHIMNONRSTSSQQLLKKJIIJHHHILNNNQQSSSSQROONONLMNMNORSSSPQQPQRQPQTRSSTRQOLLLJKNNPONOOMLMXWOP\b_WVZYWgd`fSU\ULPIONL^]PPZ[GFQPWWTQZX__^_XSOOSTGF<?GKIQX[ZTOJNPSTPJKMKMQSPLGCBFFEEEFGFGGFGMR[[ZVWSQPNPPPNMHEBADFJJKLLONPPOLLJGGHEFFHHFIILMQOSSSQTRQQPQOOOOPOPQQRTQRRPOPNMQPQSRTTRRQMMJLJLKMONNMKMKL[WLN]a[[Y\Y[fjheQP]ZWVIIML\ZOTWTAGQMVXSN[[^_ZXSSQPUPE@;AJNLS[^]VJGDDNRQNMKNNSTRKIDDFGFFFGFGHGFINU[\XXSSQOOOORQOKFA@BGIJJKJJMMMNIIFCCDDDDEIJJJLLOQRRRSQRRSQQOPOOQQRQTSTRQRQRPONPPRRSTSSROOLKLKJKNNMKNMMMLWSJJZZVYZYX_ddfh`^ZRXWMIVKRKZWPTCDBGPRZ\b`b[SVVTW[]TGHBAJNPRV[]WHECEKOPNMKJLSROGEDDFHHGFFFGHHJJRUZZZVTSROONRRTPKFCDCFJJKKKKLLLJJGCBADBDHGKJJMOMPQQRTSSRRPQROQPRRQRSSTTRQPOOPPQPQRSRSRRQQNOLJIJLJLNMNOMLMTNDHTXWRUWUY_cdlaYYTRQFONPRJZ[SM?DEENL\ZZ_d[QRXYW]^YMLIIQRTTSWZWLDDEHMLLIHDIMMMJFEFIKGHFDGGFIJNQW[[XXVWUSPPRQPPKHCBEEIKIJHLKIKKIFCCDBCGGHKMOOPPRRSSSSRQTSRSRSRRSUUVUTTSRPPOOPOPRPSSRTSPQNNKJJJJKMKNMMLLLMHABJQXUMQMHLLNSae_UIMPQHSa^PKFDBEMS^_]X^[b\LPUUUWSSSRQRWYWWWY\SICCDEGJIFCBCJMMKJIIKHHHGHHFHFINTZ\Z[YZXVSRPOPOLJGDEEGGIIKLKNLMLIEFDDEEHJKMPQPSTRSSSRSRQURPQSSTTUSUUUUTSSPOPPRPQQTSTUSTQQOOLKLJLKKLOMNMNNKHDCELXUMSOKFJOR`f^VTTPMHMaTNK?HIIRN^\RR[\[XQSXSRPKLQQSSSYWX\^]UHBBDFIJJECCBEKLKMKIKHIKKJIGIIJPUX\ZY[Z\WTQOKLJIKGEDDFHJKKKKLNNMIFGGFGILNMRRSUUVUTRQPRSRRRTSRRTVUUVSUUURSPOROPSRRSTTTTTTROMMKJJJMLMNQNNNNLLNNKOSMJPUQKQPU_bbZ[^[S^W\VEILMGNTMKMMRTWORSSVULIJIMMNORVUVVXZTFBEEKOMLIEBEGIJJMMNMLOMMMLIKJLMUY\\ZZ[YVTMKJILHHFFEEHHKMLMMPOQMMLHIHJKPNRSTVWWVVURSRQRRPTSSSUQTUTVTVVUUQRQOPPRRRVTRUSTQPPNMKKMKMLPNMPNQOKKPROMOKLVZQRWTWYae_Z`VWbZVQNGMMJOJKQMLQSVKPJMNNNNMKSQQNOQNMRSXQKHLQTUTKJFDEIHJLPTTSPROPNMNNNNPUWZVWUVUROKHFGEGFHHGHGJLKNOOQQQPMLKKLMMPPTSVVVUWUSPSPPPRTRSQQSRTRTUTSTQRRRPQRQUSTVVTTUUSTPPNLOMMNMMOOQQPPMJIKKKPSLWc^[TSSPTNMT\RLLHMKMLBF:BFMZYRQMPOL>88<HSRSTRVRIHCCKKNNSWYZ__XQFC@EFCELRXZWVTQOONQRSTUUWTSSSRQNKHEDDDFFJIIKIJKNPPRRRSQQNNKMOMRSTSTUVVWWUTSSQPRSQQRQSSQRSRSTTRTTRQQRRUTTVUTTUVRRQPOOOOPPPPOOPQPPUNJKKMSQPZe]UTSMGNQP[UOIJAFCLJHI<@BHQQRPKGOI6158IPPPPWYUGB:?GGELY^__ba]QG@?BBCFLSY\ZYYUQMPPSXVVVSQONMNMJJGFCCDDFILIKKMMPNSSTRSRQPQOPPPSSRTTTUWUUTURTRSQPQQQPOQRQQPRQRPQSQRSQTTUSVVTWWVRRRRNRQQPOPPPQQPQRVUTRUZQMT_^ZVUNHLMZYSMLLHKFGIDBC><;8C@IN?=@:58?AKODGS[_XE;:=DCAJXa^_``YRE=@@?BDKSYYZYXWPOOQXXXWTTPNMLMLHIGHECBDGJJLJKKNQQRTVSSUPSRQNQPRTVUUUUUUUUTVSPQQQQQOPONPOPPQRRPTUSTUTUUUUWVVVUTSSSQRPPPQRROPOOPQQUUUV[\UQU^\WSRLQQS]ZNPTQHFABAGHAAA=:E?KL>:975<BEPOIKT\^YE;;>@A@FX`\]^_\SHDBCB?BGOTTTXWVSPQTXX[XVTROMLKJIKKGFDDCEIJMLLMNPQRSUUTTSURSPPPRSTUVTUVVVTVWTRSRQPOPNOMNMNNPRQRQRSUTUTUTTVVVUUTRTRRRRRRRQPQROPQPQad]Y[\VTRWQKJIVUUQWQV_RWJPEDEIOR?<;HONJH>DBAJOIGMKKPY^_WHAAC@@AGU\[\_^^VMGGFC>@FJMNPPRQQRUWX[Z[VVSQOMMLMMMLIEDDGHIJKMNOQRTUVVXSUTTPPPNROSUUWTUVUVVUTURRQOMMNNNNMLPPOPQTSSRTTUTVUVUVTUUTTRUPRSSRRRRQPRPQQeja]\[XRNMPNKP`^WSQTYWNTSJJOFISK8;BGKKHNE?AAKOHDIHLPU\[QFDDDCBDJUX]]_]\SNMIGEA>AHLMKNMOQTXY[\ZYWXSRPMNONMMLMGFFGIKJNNNOSSSVVVWUUTRQNOPPQUTVTTSUWVWVVTRQQMMNLKLLMNMOPPOQTTVTWWUUTTTUUTTTURSSTSURTRPQQOPPQef\YRPWWUVXSV[SQVNPTXTOU[RUZLJHG@<GLDDMQIEA@EEB@CHNNRVSMD@DEGFGKS\__][XPKIHGDBBDKLLKHILPTWYZZXYXXVSROOPQPPRNMLIJKKMNQQSSTUVVXXVUURTONMQQTUUUSRTTUTVTRSPMNPKKLLLLMNMQPPSTUWWWUUUUTSUUTVSTTUWTVSVTSQSOSRQPabSQPT\[YY[Y^[QTSNVTVOXUVZX[ECMNNFJMNGOTPOKCHGFDDKNOMNLKGEGGJMNOUZb_][XSLJHHIIHJLKLHIHIMTWVWVUWWUSROPQNQRPRSQQPQLOORRSTUUSUUSUTRQPQPMPORPQRRQRPRUQRRPPONPNMKLNMMPPOORRSUWWVVUVVTTSTQTSUURWVWVUUSURSSPPQRXWMJZa`^ZXUP`f`^WPXWWTJIML;CDAGF_YZX\]WYQU[UONSQNOOOKIGHRPKLNUYVUX]_^^^XQOKMMOOPNMJEEFILTVVRSTUTVWRPRSRSRSSTSUTQQQRQRUUUTTTVSTRRRQONMLNOORPOPONPNOQQNNONOMNNNMMMPMOPQSQUWXWVUTQTSRQRURVSTVWUWVVTUSTQRRSR