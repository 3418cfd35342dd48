P5
200 100
255
FIJJNTWYXX\[\[\[^YRKFGJLKMMJGKVZVSQSVQE@BDLPVUIBAFNSJJIE?IRPHGVU^aOWR[OJS\[UUVRQNN^aXLDBGE=<:BTZUQVYWSIJMOMOPQSTXYVUQQSVXXYZVWUSTVTVUROMKKLKKIJHLQSUUPNJHEGDIJMQQTSVUTVTSSRTTVUUSQRQQRRQSRQQPMNMKLKLKMOQHJGIMRXXZZZ[[XY[ZUSMJJMNPMKHHHONPMGGJGHHHEEFMNKFJNZXLJGDAHIIQMagdYaf_dOINTQOSYV\\X]]WPABEFFECHU\XUXWQLMNKONONSVUYTSRQPRU[^^][YWSUTRSQRNLNNOQNKLLNPSTTSRLIIGIJLNPQSUUTSTURRTTUVUUSSPQOQQRTTSSSQOOMKKLLOPOKIHGMQUXZ[YYYXWWUQPPNMOPROKFEEFGHJDDBFHKLJDIOKGHLHSUKC>CDBBBJS]h`Y[bfkUQPYIHLSZYVW`_VPFAAIGFFHQVVVWQMILJIKRROQWXWRPPOOPX[`aa^[WTSSQQRPNOPQSRQOMNOSSTTRPNKJIJKMNPQRSSUSTRRRTTVUUURQOOPOQSTUSSSQPPOMKJMNPQLJKINQUW[WXSSTWVRMLMPPRTVSNLFBDIGHEAABDFGKJKNJEFGEHNRNCH94A@@J`fe`_WlfTZX^QMJKRSSWaeYN?BDFED@ALOUVSNKJHHJLQSQRUWUQPNLLQVZ^`a^[ZWTSRRQPORPSTWVRQQRSTSSRQOMNKLOPNOPRRUTTSUSTTTUVUUSRQPPQOSRRTUSTSRONNLPPNSPONOQRSXYXSPNPTTPKKKPQRUVWTLHFLPOMKKEABEGLNPPMHFGFJIUVD@7>B<>G]^`\WY`^XV[aSQJJIKRUbcWMEGLMECBDNTUSRMHJKMPTQQRSVUSTROLMMPVZ]][YWSSRROPOOPQTVVWWSRQTUSTQSQRQPQRPQRQRTSWVVTSSTUUVVSTQQOOSQQUUUTSUSSQOQQPQQRQQRRUQUUYUTOMNPQMKJNNOQTUWROJMV[\\[XRGCAGNSVWWUPLIKP]W=?KH;:BK>BHL^T[_VVMUSYSOJEILX][\[]`^QKLQX_[WQJLOSUVVRSSXWWPPURNLLMRUTUVWURPQQPQPQRTUXYXUTSSQSRRTUVVSVRUTQQQSTUVXXVUUTUUUUUSRQPPRPQSSTTUVUUSSRTRTRUSTVXUTSUUUROMMPQQONMOPNORROONR\dfd^]TMEDGMTV[XUUNIRWZTAAPUHBFK:<DEXUUSPRSORXPTNGIOTY`ac`a_QMOPYa_ZTNKLTZ\XTUTYYVSSUSTQOLOQRQQRPMONOPOPORTWYZZVSSRRQRQRWVXWYYWVVSTTTXY[XXVUUUUVUUUSUQQRQPQSUWWVUVUTTRSTTVXYZYWSQRTTSRMORSRRQRPLLKOOPRSW`ggc[XVQJGFKQSVUUTHH[^[SA>DGGCLP@DHMUUFFTXTW`dUXNKOOZ\b\VW^ZOHGHQ[]YUOHIQWWXVTSUUTVUVXZVNLNLMNPQMMLNMPONQPUVZY[XVRPPNQPUZY[ZZXXVVTSUXYZZY[YXUVUTUUTTTTRSQRSTWVVXXWVVUVVVWX[^]^WVRQSUTQORSUOOOQMMLMNRQQQV`efd][YSMKIILLPPRRJI]ZTOE@ICBFMH?ETPOMIHRSOQ`dWVSPRRWX\XRT^WMHCERXZZTLGLSXVVXXRPPQSUVW[UQKLQOPNPLIKKLLMOONQVUUVUTSNMMNPTXZ\ZZZZXVTUTXYZ[\\[YWVUTTVUVUVVURRSSVVXVWXWWWVVWXVb`^][VTOSVTPQPOOKJIHGHPSSQNNNU]ddd`_^[UQOLDBGIRUCCQQOKPSVRJGEB:5HA5>CCQQJKADGFRNOMJGFDJJSPOKGLZ[ZXRLLQVWZZ[[UPOPPRQTTSPOMORRSOMKKJJLLNNLOOQRUTRSQNKMQSY[[[YYYXTSUVVX\\[^Z\XUSTUUVWWUWVUTTWVWWXWVVUVVUUWV`_\\XVQQQQRQOOKHFDCDCHQVUPPONQZ`feab`_WVUOG>EIPRCBSRQONRRSLICJ8<JC498;FHJLGG;ANOQLGEDDKFMMLLJPY[VTROKRVWZ^\YTPNMNPPPRPNMNQTVVRNKKKLKNKKMKKLQPRRPPMLMNQXY\YZXZWWWTUVX[[\\\XXVSTTVWWXYYWTTUWVWYVWVVVUWUUTU]]YWWUQMLMNPNIHECBABBGPTTQQOQS\^ba`_`_RQSNIHKGMOFHWYTMMLHDGDCDC>:>GB;@HMPLOM;9MVTNMMPNLIOPIKLTVQSTTSOPVY\]YVQNLLMOOPPMLNPUXZVSRMKKLKMNKJJLKLQRRSMMJKNRUXXWYXWXVWVUVWYZZ[YWVSRSTUWWYXYWXVSTVXWVUVRUUSUUUSXWWVSQMIHILIKGFCA@B@BBJOMLOPOSTWVVWX]ZNKQQKJLFGFIGUQMPIGLCDGGEB<9>GGADEMQTOJ??STSQNPVSURQPGJSUOKLNUVNQX_]^ZYTONLMMLLNLLOSUVZUUQQONOONOOKKIKLNRRSQNLJMQSUWWXXWWWXVTWVWXYZXVRSQQRTTXYZXYWVUTVVUVTUTQRTTTRRPRSSVOJDCDEIHHCA>@ADBCDGHIKMLLKICDKNKMMKPPNMFA@ABBOH?CXYWUZYTVff`^WPMPFNFILNHLX^[XYXY_c`\UGJSSIEIKRQNP[`_`a`[WQMMLJIKORVUVUUSTTTRPSSPQPONKLOQQSUSPMMNPSTUTUW[VZVUUUVVUUWVVTQRQRTTWXXXWXUUVUWVUSTSQRQQQQSJLNQTPHCB@ABDD?<=ABBCC@BBDHIJFB@>?EHIKQRPPOLFC?=??CD>CZ\VZ]ZY[dknj\ZIOJHFEMIJL`^US\ZYaeb`XNQSSJGHHLNIO\`abba]ZRPQNHILPWYZWRSTSUUTRRTTQSONNMORTWXUROMORRRQTTXXYYWUVSRSTUSVTPNNQQSVWZZ[YVWTTUXUSTPPPOPRRRPGIMQQOFCA@>AA@>=?>?A@BA@?@DHID?=?@GINQWXSQMIKIECFFGKMOMPPOJR_[[^kgPWEGXQNMBCKOcdYZc^Y[chdaTRSQOKNKFEDIV[]_aa]XTPPPLKMSY\ZVRQRRUVTSTSUUQUONPORTWXUUSPORQSQTUWXWWVSTQRQRQQQRONNNPQTXY]^YXWXVUVTVQQOOONOPOPEHLQSQJGDB@A@@?>>?@?BBBB@EFGJKGBCEIKNRTTTRJDGMIGEFIPKHKOVNJEWXSTc\VK>BYRGHCH?B\_Y[ce_\_ecbWQQOPONOFDCFNUXWZ\ZVROONMMLU[^]XQMOQTUUUTSVSURTQRRSSUWWUSPQRRQSSXWY[XWTUPOOQRRSROPNNPSWWZ]\ZZZXWXTVRPOPMNNMOOOFGKQSRPJHGFFDCBBDBAABBBFHIJIMOJHHNNMPMDFJFD>@HQUQGAE@=GKCECE\]VVRUWMEKIRC;=856MQPV^aeaX[]\URQQNLOQGEBFMROORSXUPLLMMLMQV[^XQPPPQSTRRQTTVWWVTSSSVTUTROOQRTSVX[YYWXWRPOOPQRRQPPNOQRUXZ\[\ZZYYVURRPONPMPPOOOGGLRSTPMLHIHHFCCDFCCA@DGIKMMPRKHJKKMMKCCGFC@=GZ]WNDHBGJI<DELXTQYV]MLNFDKB?@68>MPNUZ]e_XVXYUQPPKLPOIDAFMQONNPUROJIKKNPRSZYXSRRRPSRPQQSUVXYYYURSRTTRTSRSTRSWW\ZYUUSTQPPPQQRONPOMPTVX[]\][XYXWUTRPPONNOQPQPIILRTTUPNKKMIGFCEFCAAAAEGJJLPMHEFGJKRPIGFFID>ARWYQOQMKCB==MS]YV_]`VKJSA<B<=5;IWRPW]]caYY[XPMLOLOONJEFHPQSQNNSRMKHJOQQSSVWVWUTSSRSPQPQSZY[\VUVUTTUUTUSRSRUUXYWYXSUSSRQQRSPRNPNPPSVYZ[^[\YXWUWSRRNQOOPPQOPGHOSVVUSRQQQRMKIIGDBDABBFHJNQOFEFENQTUMIFGEH@?KOWRNONI?BAAUX\X\WW\VRKL@6D>;:KOXVUV][]\UUZWNNMKHMJHKHJORXXWPMPOJJHKNSSSUWVWWVWUSPPPPOPSVZ\[YXXWUXXYXXWURRTSVVUVUSTTRTRRRQOOPMNQRTUZ][^ZZXVUTSROQOOQPRRSSSGJNSUVWXXZZYYVSPPNIECEDDEGNPRPIHLPWWZXONONCDDGNPZVKFIJ@AINSNHJ[\\[W\TSHHTNYU\ZVOWWYYUPBADJOOLHDHABFKPX`a_ZPMMMGFFJNRRWUUUXXZWTSOOOOMOTXZ\YYWYZ[ZZ[[YXUTRSPOQRRSTVUTTRPOMMMMNNPPUWY[[^YXVURQQNNOQQSTTTSUSGIMQUY[Z_a`c^^XVSPKFEDEC@FPUYPMKOTVYZYQQSNG@EGMX]UMKGEAIQOZTHOXX]aUQSSCHWQYZ\WQMXVWVRK??>CPROLFB;>FKT]bba\PNLNJHIKOQRUUSUVY[\VPQOOLLORX[]Z[Y[]^\[\Z[ZXRQOLMMLLPOSUWURPNMLMJKNQSUVW[\ZZVTQPNKNMPRSUUVVWTUHLPRUX[^`bbb`YWSNMGGDADDAFMUWTQNNTVXWVRSTRNKJKLU\ULJIJPSIL]^QI\g]dQOQLBHLNXY]WNLQHQWWNEEGKUWNLA;;>FNUZ[\\YRMOPNLKMQPTSRSTV\[YWTPNMKJMSVY\Z\]]_^^\_[\ZVSQLJLIJLNPTTTUSPLLMHLJNPPTWWXXZZTQOLMKKMPRRVUWXXWULNPTUZ\]^b`^\SPMJHFEDEGHJIORQTRSQQSVVQRPMLQMMNRTXWOMHJPLORUZKEcd]XLR[RBKRQVV``PMJHNVTSIFHKQSQKB<<@FHPPPSUSPMOQROQRQTUSRRVYZXXUSPOMIGINTXY[[[\^^^_^^][VTNKIHHHHNOSTUTQQOMLMKMMPQVUYYYVVSPMKIKJNOTVXXXXXXWLPRUWZ[[WXYXTQMIECDDGLORTTQPPNPOQNRPRRHFFEEGGIMKRX\[PQTPPOPQDBLSTNb][ZNOPLMP_dfb\UU[ZXIBAEMONJIGEGHFIJIINQPLMPSVUTTSWWSVVXZZWTQQMLHFGJPX[[YZY[_^]]\\\WSNJIEGEKNNPSSSSPONNMOOORUVWZZXXWUOMLKIHNPQTXWXXWXVQQSUXWXXUTRRRPMIDDEGJOV\[YSPNHJMMKJMQLB@CB??>EIKOU`]SRLQSMLMCCLQPG`e`[LSRURR`bfa_[VUWXLB>CLMLFFHILIFGHKKLNPPKLOSURRRVWUUVUUTSRPNLJGDDHNWYYXXXZ[]^][[[WRMKGDGIJMQRTSTQROQNNQPQSUVYZZXXWRPMMIIJLPSWUVYUXVVPNQTUVUOOOMNNOMKHHGKLQZ_`\VOJJIINOLNQMB=<?@==AHLSSTYTQGHKK?>:>T]PN`gfdRQ`_RMZU[]b\ZXXWC>?EOMHCCGNOJHKKJKJMPPLILPROPOVVXWUSTSRRPPMKHBCFOSZ[YWVWZ[^[ZZYVSMJIIIKLMPPRQSSQQRPQRPRTVXYYYZZWTSNNLJMORSWVUVWVVSONRPRQOLKKLLOOPOLGMKOUY\_\TOMLIFLPSQOMEC>><:@FFHLQMNMSFCKG;:9AS\XW^dgjTTb^LQWQTX`^W[XUGFHJOQMIFKPNKJMPQOQPSUOOMNKKHKQRVURQNPQQQPNKKIHJPVXZXVVYYZZYXVVURNNJLLMMPRRTRSSRQQPQQTVVXXZ[[Z[YWTQONPNPRSVWUWVTUSPPOOOMHEDFGJINOSUPOPQTUYZYXWSNIGKOUTTPUNFD?AFKKIOSB<FDHQKOJI8:RTPJFILXLC]WDA@BLQTW\ULSZ]^^[[a[OKLLOQTVXXYXVVUTMKEDFGLKQQRQNNOQQSPQOONOOVXZYXYVXYVWVTTTRTOPNNQPQQSRQRQQOPQQRTWVYYY[\[ZY[VSSPQPRRUXWUWUSTSPQONLIDCCDEDFJORTSSRSPQTRSVYYUOMNPUWXVWQJEDHHILJTQ;6?JONGF>A4<XVKFAHGHLHXNC=@EKQLPTSIP]dcda`eaSNNLQRUY_c`ZWVYWOFABDDHJNPQOMMLNPRTSUTSQTVWZ[XY\[YXURRQRTSRPPPQSSTSTSUSQOPPRSSUVYY[\Z\\YZXUWTSUSVVWUWVVRQQNONLLFB>@BBADEKQSTUUSSOQNQUYYWSORY]^ZWSOMKHGHFKLQMC@@ILNHI67:<ZVVSLPEDGFKHHFOEBFAHNUSUZ[[^ffb`XUTPQRRW`d_ZVTXUOHEDEGGIORSQMMKNOTVWVVTVUYZZYY[ZZYVTRPPQRQRRRRRSRVTTVTQRQQRNSUUWYZY[][\[[YXYWWVXWZXXVVVSROLMLJFEAACAA?BCGKMQRRQONOPQTTSUQQSV]a]XPQUVPJKLHFJJB@EEKIII@684TTOUS\UONI??EIOKB@CEQSMQSWXYcf^[[ZXUTWX\``_[VSTQMIHIHKIJOQSQONMOQSUWTVUSXZ[\[\[\[XWTQSRSSTTSRQTXVTTUVWSSRQPSSQVWWWZZZ[\[Z[ZZYWWXZXWVWUUTPOKLJECCCEFE?BBCEFJIIFGHNPSVUPLMNNSW]^[WSV\`[TSQB>CE?>HLTMGBB@2/DJ@@X\UKOGBEIHMNDEPOLNEELNQU^a]]``\ZU[^a`a^WRQPPKIGKMLJKMOOPPQQRRTVTVTQUX^^^\[Z[[ZXURSSUUVXVWSTVWVXVUURTSQSRQSSTWWYZ\]][[ZZXZYYXYXXWVWTSOMIHC@@BCJIGDABCDBDCBA?FMSVXUNLJNPSTWZ[YVX\^^_VUC<EICAQUOPGJ>@17IB?@VUIHEJECEHKKIGMNJJHGKRRR\_\aeda\UY^`aa_YSNROIHFHMMJKKMNOSSUQPPRQQSQTW\]\\\ZYZYWVUTUWWZZYXVVWWWUVWVVUTRSPPQRTUXWYZZYYX[ZY[YYZWXWVUWTQQNJGDB@DGKMIEBDCCCC@A>CHNSUVTPILPSRQSWYXUVUV`cb]MFKPULHHFFOP><:8GA:AWSSPFOPPEFFJRNHDDFMQVZXYZ\]cghiaVXY]\^a[QMNQLIDGKMHIIIJOSSTRSOMOQRUVZZ[ZYZWXZZYYXXXZZ]_\YZZVWTUVVTTVSSRQQRQRSTVWYYZZYZZ[ZZX[WWWUVSTRMNKIFDCGLPPMIFFGIJGHHEHKMPSSRQMITXWRTV[WSSVVX_]ZNLINSRKMHHIN;8@BKD@=RUTNNNKNAJJSTSGEFGTVXWUTVY_bhfgaVTUXX[_[PLNSOKGFLMMKHHGILMMQOONMRRUWUWTTTTSWWZZZYY[Z\]]^\ZWYWWVUVVUTUSSSQPPPTSVWWWZXXXYXYXZXUWVVUQRQONKJGHGKOSSOLMMPSUVTSPROJHJNNLILX]_]YZZSFGOUSSSQTVOOZ\]VABJILI@EECHCCEKCZZYZFJWYRIEGUSPOKILLJMX\\_[]ZVWYZ\_YQJNRRQOMPPQLJEBCCDFHMPOQSTVSPONPNNSVU[[][\^^^_^_^[[XXUUWVVUTTSRQONOQRSSTUVWVXYXY[XXVUUQUTRQPMMNLLJKNRTTSQPUUZ\]_^[\UKDDGHGHO\cc^Z[]R@CINONNOXXUUa^ZSADFHJJGFKGJ?F@<BYUQPPPXYJJ@BTPMKEAGKJLUTVVWWYXXZ\[\YRJLPUVVVVWTNG@?<=>@EJPPQQRTPLIHGKKNPTYZ[^^_`^]^__\]YWUTTTTUTSRPPPQOPPQSRSSTVVWXW\WWTTSSQQQONPLNPNLMNRTUSRSVW\``^_`]TJA>B@DHQ]ab^[^bWHFECGGFKXZY]dbZQGEKKIKTK?;=:GE>EKSMKORQVKLEFQNNIFDFLPMLMQTWVXXZ\[ZVTQOMQUZZ\ZZXOI@>=?>?FILNQRSRNHDDEFIJOQXY\^_``a_^`^][YUSUTSTUVURPQMOMOOQQQQRSTUVXXXVVTROQPRQPNNMQONLMNOQTSUUTY\^\^_Z[TJB@@?AIOW\^[[`c\OJHEIIFJWYVZed[VG@MF@@LHG<8DBJ?BISCEUVONMJEDMLGEDEDIQMHJMSRRTSTUWURRPNNPUW[\YXXSIC??ABFGHJMOOQOJFBBCEGKNTUX\_`bba``\\][ZVUSUTUSSTSQSNOLPOPPPQPOSTUWYWVTTSPPOOOMMNLNLNLNONSSVVXVZZ][[[VTQKIEBABDIMPVX\_d_UQOLQQLHJJNRUUROHHBBFBA9SUMTPIOKNMC>FL[ZMGQNJLEABC?CMJGHKNOJHILNLMKJMPPPS[[ZWVYUMGDEEFGIIHKKNNJHDABCEKMNRVYX\_ba_]^[][YWUURTTTVVQTQQNMMNOOPPPNPSTTVWVSTSPNPNOQMLNMLJMNNNQTUWYZXY\WWXWTPNMMKIGDEHKMOVZ]`\ZTLOSRKEFHHHOQORGMFGDGA8MTQOPHLPJPGKMRXZKEIKEGDBBB=AJMIINOKIHIIHHHGEJJLPUXXXXYZVRNLKKJKIHJLKMLIHD?ACHKMQSUXY__``^\ZYXYUSRSSTVVVVTTSPMNMMMPQNMOPQSRVUVTSPQPOMNPONOPJHJJKPUVYYYYYYXUVVTQMMMNMLGEGMQONP\`a^YVPMOQOJLJFADFHOPQVV>;9:PSXREDSWINJNGKQRNFDJLLFA=:EIKLOPNOORPMIGDEEABDHLSXZWWZZXTPMMMLKGGJFKKLKEEBBFJLORRTXZY]]\ZXVUUTURRQTRUUXVUUQQOMLONNPNNPPQRUVSTVURSPQOMNNOOQEHGKMOSUXYZYYUVUVUVTPMLMMHHDJORPMQX\[[XWVPQPPMPPGB@ACHVZ^SD@@FTQPPCGTWPQNLIPXTLDFEGKEFEEKRSUZXRTXXRKFDDBCECDFINVXYXWXUSMLLKJHFGECEHHJIFHFHLOMRRTWXZYYWTRSRSQPNNPORUTWVUUQQOMMLLNOPPQRPRTTVTSTSRPPOOPPPQRBEFHKNNRSUXYWWVTVY[ZVTPKJJIIKOQTSPJFJHMVQRWVSONOE?ADFK^^eaZPCHCCLPKUTWHFFHGFQQB<;<@<?JZ^[\]dfeUU^ZOFEFEEEGIIHHKNVWWUVRPNKLHIECCA@@EFHJLKJMLOONQSTWVWTSSOPQPNOMKMOPRSURRTRPNNMNOQPOQQNRTRSVTSTRRPRPOPRSUUCDDFGJLNORWWYUXY\^\\YVOIJKLOMQPQRM?=@ALURRXVVSSTEA?@GOXabeZSDB@EJRNTSXIFKBDFPWLFB<A=AN\c_]dgkgYY]XKFBBDDDGLLHGIMQRSPNMLKJJJHGC?>=@ACGNPRQPOONNNPSSTVSRNOMMROMLKJILMPPRSUQRPPOOPPOPTRTSSTSUTTUSSRQRQSTUWWCECDFFHJMOTWXZ[^^]^][VJJJPRRRPLMLF::=?NWXWTSZYYUONMIKQT`fdKRY[KR\SLDQUOCKFOQRTLJNIDDISYZbchhgc]YVRKHEBCCDFJIHHILMMNLKKKLLJIKLH??<>@AEKPTSTOPQOOPSUVTSQMMLNMNLKIJKJLLOORQSPQPNPQQRRRRSRUTTSTSTVSSTRTUVXZXBDCBCEHKKOSSTY]a`_ZZ\TLEHKPSPNKFE>;:;@OZZXZV\\WPKMJLSQZ_g_JOZYVX\TNDMKKHMJRNURKKQPFHKS[X`ddee_[VPKIKKD@ABDEEGFMMMKMJJLONPKJLKKE@==>?CJRSVTSROOOOTSVVUPNJMLLKKJKJIIIJLOQSSUUUQTSRSSTSUTQUTSUTTRSTURVVXXYZCCBCEFFKLNQSUX_a`]ZZ[TLDDGNPPSJFC?;<<CW[ZX\\\XKD8;AAFI`aa]YZ_aVNHILBA@PNJK@8CB=DGE;;AFUYWUZ]^YPLMJHJHE?<:>@BELNQPNOOLNRSPLNLOMHEA>>?BKOTVTSSRSSSRTWVTRPNNOMMMKKJHGGIJMQTSUTTUUVVSVUUVTTUSRSQSQUUUSVXYY[ZGCAABFHMKKNRRW[a`[YXWRJDCDJPSTMIEEC@AGSYVZZ_[VE::;ABAHdfgYUVa^PK@ELME=JHKD=9?77FGC>9<AX^XUWUUUNKMLKJGD>;8;?BHMSVSPRRPQRROQLLPOLHEC@?CHPTTTRSSTUTVVUWVTRPPMPMMLJIGEHGJKORRVWUUXUUUVUWVUUVSOQQRPQTVVXXZ[[[EB@?@DJLJJLNRT[_]\UQPLGEEGJPSUOMLJHGHKVYVW_ecYF;A=6:ERei`VT[_^=BOQPNFC><:94:B=8A?@@<?CT\Z\YUUTMKLQQMGA>>9<AFKQUUVTSUQRSOPMMNORPPLHCDFKPUTRSQRSVXWXUUVTPPPOOOONLIHEEDGJMQTUTUWSUVUWTVVSURQOPQQRSSUVWX\[ZZFCA??DJLJIJKKOS[\VSNLKFEIJMPUUPPPJMKKMWXWX_db[D;F=7<HT`^YVYT`_@CIROQGF>GBB9<@@;@<<ECBFQRWVSSTRKJMRSNIEEACFIKRRWWWSQPORQNMPNPQTTTSOKKMPOSTSPORSTVWUVVSROOROOQNMLKFCCEEJJOQSTTRTTVWXTWTTRRPOPPOQTSTTWYY[YXCA>?@DHJKFFGIKNOQQONJIGGJKNMNQNPLNQOOQTTPTW[]UE?A=KLHLRQ^YIFJISKDIPRORRYOJ@@QPD=B@TRVTGFFEGJNLHHEGFJLKLRTSTSUXYWUTQOOPPPMOQQSVYZ[UTQRRPTQONMPRUTTRRPOOOOPQQPPMIJECCBEGLOOPNPQPUXWWUTTRRPOPQQQQQRTUUXVYWY@AAABEKJKHDFGFIKKLMNKIFHJMNLNLJFGKMSRSTSQSTY^TD>BDPLFISO^^LCAAWQEIXWHQWPKOI>OSBBC?TVUWEB@<BGGHECBACFJOW[]\VWWWYYWQQQRSONMPRRSW\_^\[[TRQPMNKMMPOQQQMMNLLKNORPONJFEBBCBFHJMPNNRSTXYWWTUSPSRQPRQRTTUUUXUVVVAAAABEKLJEFFFGHEHKKLKGFHHLMKKH?>@GIMQRXWQV_a`[@7AHRKIJX\gfSNFGSLIJHGHMJJRNNHKOIDBAT\\YHBDDHFADFDDBBEENV^\[ZWWUWXVVTSTTRPOPTWWZ_^_`ZXVPQNLKJKKLNMLKJMJKMLLLOOMLGFDABBFEHJJKMMOQVXXWYXVTSRPPQQQURTTTSTWWWUABCBEEKLJJEFDEEHHJJMKHEGJKLMKE@=CIHMOR[[XYbc]]D8<HOJHL]adbQMFJPRKHKOSPLIHFPGGQONNLWY\VHDEEHFABDCBDBFHMX\[[Z\[VWYZZVRQTSSPQUYVY_`b^ZXTPMMKKKKLKJJIIKJIJLKONOMMJHFDBCFFGGHJJJMPTVX[ZXYYWTSRRQQRSTTVUVWVUSVCCDCEGKKJGC@BDEHKMKKIKIJKLQLIC>?HMKNMMSWW[\Z[ZNHDG@@BISYUSLDFPED=:??OC;@KRCB9EW^bXKLQMB@BGFD>AIIECDACGUZ[\_`][X[[WSOOQTUQUZXZY]``\XSONNMLLLLJLIHGHKJILKOONOLJIHEFEFGGHJIJJKMOSTXZZZ][YUTTSSRQUSTUSUSTSUUECCFFDJKHCA=BCEGIJILKMKNNMLLGB>@HLNMKKMQX\\ZXYRMHG>=?HUSWTH>FHBF8ADDKM=>KM>=:FT[`WJKKJB@GIFAA@JMFCE@@DPUX[_a_]_\ZWONMQSSTUY[Y[\aa\VQMLNMOMLKLIIGGKLNMNLMPNNLKHGEFIIJHLKHKJLMNRUW[\]\]ZYVVURTUTUTVVVVTUSTGHIIHFKHHB@?@DFHIHLLMLLIJJIIFC?BGKNOLMPSUZ\XUPTPJM@<>ANQUW;7A?FG?FDIDIA>>CEIHMUTSURRPNA@EKFBABJLFCHDADKMPTW\adb^^VPNNOQQSVY[[\^aa[WNMKNOONNLNJGHKMOPQNLOPMMNKHJHIKNNLJIKHHJLOSUWZ]\\^[XWVVTVSUVVVUVWVUSSJLKLLLIJHEBBDHIKKKNOPKGFHFIIIGFILOPPMPTTUZ]YPMPPKFBB?=OOTX?<<?HKROMPPMC=EEGBKEUVRVWURJ??IMD@CEKMJILJIHLKPTTW^``_^YROPRURUVYZW[\_`\UMIKPRPOPONOMMOQRSQPOLKNJIIHJKMNMPNKMIJJKLMPSVZ[\\\[ZYWVWTUVVUVWXWWVSSMLPNQOMKKHFIEJMNPKMNMLGEEGJKJLPSWYURPPOOUXWSGEDB@?DD:>OR]^D?CN`j\_[\_XXROKECHLQSUY]XSIGGJNLIMNNMNNRUVWROSSSSZ]_^YXUSPPSUVXTUVXZ]\WTMLLOSUSRSRPRPQSUTRPOMMJGHHIIJLOPOPMMLKLIJNNPSXWYY[[ZYXWVWUUWZUZXWWVURLNORTSONPLJIGNMPNOOMMLHIHHLLMQSXZZVQLKKNSTPODB>=9=E@>BOTXZDFKM`cZZ\_a]YVRRACNORQZ]^VOMHDFJNQRPNLMNX[]^YXYUSPRXYZUSPSQRVVVXWSSUW\[XQONNPTUTTUSSRTTUURQPNLJFFHDIJMNNPPONNMKLKLONPQUWVXYXYXVXVTUUVWX[XZYWUSKMOPSSONNNNHFILMMNNNNLOKHJOPRRSSZ[VQMKJIKMMKIFB>57@B?ESUQWLPHNXWdnij[ORSFBDBCI\^TVXTXWGFBDLQUSOKFHS[^]ZYZWROQTVWUPORSTUVXXVUSUUYZVOOMPRUWWXVUTVSSTUTSRNMIHEFHILNRQQOMNLNNLMLNMPQSVUXVUUXVVVVUVWWZY[[ZVTPHKKPQPOLMNJFDDIKONMOQRONLLNPQQRSWYUSPPOJJFGHLJGB<@EGFAQSSRRQHMWVdmdaWMRHCAMKBH]_RMTX\\HGGILQPPNJKIQY\\WWWSQQRUWWUQRRRUWVXXUTRQWXZYQNNNRTVWXWUUUSTRTTTROLKJHGHIKOMNONLNMNLMLMMOQQPRSSTRVTVVWTUVWX\[]ZWXSQHHIILMMLLJGFDDGKMMMPRROOKGIHILPTQQSQUSQNMKJHLKIIHKGCEERYYWMLD<OX_e_WSMMQ[Z\e[SWYVUW\ZYLGLMNLKMRTPLPS[VUUSOLTXXYWXTTVUVUXYTUSQSXYXUSPNRRTXXYTTTSRSSXVRRNLKIJHJLNOQPOMNMNMLLPNOPNPQPSQRRSRTUSUVWXY[[\^ZWRPHFFGIJIHJJGFEEIIMNLOQQMLLHCCCIPRONQSVTLOMKKKNJEDEIEEDIOSWUMHH?QV`ec_KGKNX[eh]_]^[]\ZURKHLNNKNNSXVRRV[XSPPLOU[YXXWY[ZYWXWWUOMQRW[[XTOSSRVVWWSVRSSUVTTRSPJKJJIKLNOOOOONNOMPNOPPOPPPNNMNOPTTRRUVVYZ\[[[WWSOGFEFFIIKKLIGHJPQMMMOOOKJKIC@CIOUTUTWWULJIHGHLLGDED>?KNQPMSFATL_bRXQMOPNN^V\Z[bieZ[XXPQQONOPQTQUXYXVVXVQOKOPX[XTSVX[Z[[WWWQPMOTXZYVRQQSRTRTUSURRTUSUVURPLKJILLMNQPNNPOOMNMOORPPPOOMMKMNNPQSSUUWZZ\]Z\XVRPFFFGIKOPQOQPPQTQPNPPPMIJLKGFIMRUUYXYYVLIIIGHEIIJHEC?KKSQMNAKVQfcWPHJNMOT_[TR^`aVNW[ZSQPLIKKORSRSWXTTSONLNOSVWTPRVXYY[XWTTSONNSUXVWRSSTSRSRRSPQRRRTVUTUQNLKKKKMNNNNPQRPQPQQSSUROQLKIKKKMMQSRTTX[[]ZZYWVSPGFGHJNQTVVUXXYWVPQPSTONOPPRORSXXUWYWPPONNKJI@AJNHHEKRTOHPRJOGLYYbTDH?CZ\_b[ROUKKGMdic\MFDACEHLQSWVPNMMLONLPQSRPQXYWYVUSQUTSROPUYWWTUSUUSQQSRQPPPQRSUUVSOMKKJKKMMQPPSQQRORTTUTRPMMKGJHIKMOPRSUX[[[][ZXUURFEHHINSWXYYYZ\YWRPUVWVQOQTYVVSVUPTVRNOSOLHGD>DKJLIINTUPLOVISMNX]^TFIAJU`bb\YOSNILOgjkbMDACAAELPQTVLEJLMMLMMOQPNPSVWSUROORTWRSRTWZXXUUUUTPRTTRROLORUUTTRPNMLKKLNNPSQSRUTSTSVUSSQNMIIGHHJLMMPRUWWZ\[[YWWSREFFIKOTXZYZY\\ZTPOTY[WSOSUXXXUSMLLNMQURMOJCA@?AAFLLMDGLMTPHJNVeeZUQNROV_]\^fTUONOUgbf_KA<?>?IORQMJHHKKJGFKNNNPLJNRTSSROPPTVUSRRYY[YYYXUTTUTSSROKMNRUVTSPOLJJIMKQQSVUTTTTVUVVRSROMJGHGGHKKNQRSUX[Z[ZZYUTSCDEIKQRVVWWYYXTROOUYXWSSTTZZ\[SMNNOPY\TRNPGFDDCBHMNMDBMJRXNQRN[c[QTV[P][__Z]VUONOT_\^[LCAAACLQUQKLKJMLGFFKNMNLIIKORUVVUTUVXWTQTVZZ\XVXYWXVTSUPLKLLPRVTQNNLLJJLPQRUVUUVTTUUVTTSQOLJGHFHJHKMPRSVY[YYZXXXTUBCEGINPSUSUUSRSSPRUWVUSRUY[``aZTUWY[^[TONPMNQPSTSOKKEFKIKKMLGGMLXY\WTKedTVNGGKUQXUXTRUHIGGJLMQVSTRTRMLDEHKMJIHGHKPVY]\ZYWYXTPRSVUXWWXYX[YXUUQQOLKJOPRQPNJKIIKLNQUUVXWTTTUTTSUSRONIGIGHHIKMPSSVWXZYYXWWWU@BEFIIONRPRTPPOQQPVXYUSST[]``a[XWVY[^\UPMKLRQUZZYVDGIGMQNORK@DNEPK][HMfc_TLGIRSQRSSQSVQLFEPUUXVWTX]WOJEFLJJHFGGJMQY^]\YWYWWVTPTVVWVVWZZ][ZUTRONLLMQPQOMLHHHIJNQSVVTVUTUTUUVUTSQOOLHHHHJJLMRQRVUYYXYXYYWVDEGHGIIOPOOQPMLKNOW[\VUUUZ\[YYWVVUTW``VQMINSPOY\YO?@JIQPQSNO98IH=>NWNS`ijcONTRLLONOPPPRMDERX[^ZYUW]\PLHJJJGFEGKMPTZ]ZXXTWUWWTVTVUXUVVW]\YZUTRPNMLMOPPPJKIHGHKKNSUUUUTUTSSUVVRRTPMLLKJKKMLNOPTUWXXXXWUUUUJIJFGGIMMONOPMJHHNW]]ZVVVYYZURRSURRY`_WUROSSQOVXUNE?GHPNNVPPB:OH<=QSPQbaf]SQMNNNOIKOOLPLGFSUXY[ZZ]a\UPNHGEEEBEMQRUWYRSQSTQQTUWW[YZYWXYYYYXWRPPMLLMOQOOMJIIHJKNQSSVTTSSRRVTTUTRRROOMOLMMMOOPQSUWXXYWXUUVTQPLKGGHLMMQQRPLGILTYZYUSSXXVQPQRQPPSXZXY[^^]UXVOPP]ZVRT\\`\_RLUILQRSROEFGFLPPRNIG@?BAELQMLPROQ]ceea\WPLIFFEB@BHOPPPMJLNPQOQSWZ]]a^^_\YXVWUTQNLMKMORSQPLKIGKLMNRRQSRSQRQRSSUUTUSQPONNMONNOPRSUVWXZXYUVRTSSROKJEHIKORSVVPJIMQSXUSRUUQNKMQVQOQRTXY]]adb[XPNRS^_\YV_\YT[WSTNHKIJWSOLJGJIRQNLFEB@=@HNIINMMP_egg`^WOHGDDBBABIMKJIHGIMOPPNRWZ^_bccbbZVRSQPNKKJLNPQQSOMKIILKLOLOPOORPRRSSUUSTSQSOQPPOOQPMPTQUWWXUWVTTSROVUSMMKKJMOSVWUPKJJNSUSSRRNOMKNW[[UTVZZZZY[[\XYQOVVSVUQQZ\[FG\_VWOOIJ^\UMOEKNGJADCDLC>@@BADNQQS\`__`]XPHFFA@BDGILIHDEEJMOONQQVYZ]abfda[UQQQNLMJLNPRPQPPNMMLKMMKMLNNOOPRPRTSUTVUSSRSSSRRNNOPSTSWWWVWUSSRMMVVTRQPLKNPTWYVOIFGMQSRQPKIKMMNW]_ZY\]]XZZWXWZ\TPTRMOQNQUXQGFY]WWOKPI[^LFFKILBF==>DFEABHFDDEKPQ[ZZY\\XTLHFFCEFJIGGIEHHJNQSRRSXYYZ[]_`\ZRNMNLJJKNPPRQSQPMKNKMMMLLJLLMNQOQRUTSVUTSTTTSTSPONOOOSSTVVVTTPONMLWTVWVTOPQSWYYUNIFFKQSUNJEGHKOOX]__bb`_\^ZYXW\][YSMBH@AJLJHPPXXYVNUTRMMA:96KJDA?;889=;>RQNJBCAFX^ZYVUWWNJMLLJMIFHHGKLKLPQUVXX\YVUUWYZYTPMKKKLKMQTRQRQQSPNNOMJJLHIKJMNRSRRSRUUTTRTTUUSTSPMKNOQQSUTSRQONLIJSTXZZ[RRPUX\VRNHHKOSUUOJGJJLOSZ`abdab_]ZZZXTY[\\XQHBA@NIFJRMMW\YOSTQKM;343NNFBA><?@<8<NRQKC=7<S\YXRUWUNORPNPNGBACFJLNQRUX\]_]YWROSVUSPLMLIIKOQSTSSSRQQQNPMLLJLKJHLPQRSRSSSSTSRQSSTTVUQPLNMNNNPRRRRQQMMJJRTXZ[\WSUW[ZVRLLNPSWWVRPNNPSSV[`a^b`_XVT[a[ZYZUSYUMJGHEEOPUSBCW`d_WTNPGD8:RRKD;?<BGE@BIMNKIA8<S]\WRUXTPMONLMLH?=?FLOMPPTW\]][WSPMOQQOLLIJKIKNOUTSTTQQRQQONLKJIIIKNORSSSQSQRQRQRRSSWSTPRNKMILNNPQPPOONJJIQRVZZXWUVY\]XVQPSSTWUTRQRRSTUVVXY\_^ZVUV]_\ZWWTQWVNKJE>CISROGJR\bbWXNGIL?APSKMC>??DB@EFIKLLE>AU^Z[VXYTLJMKLMMG><<CINOMMPSVXWTRQLJIJNIIEGGGIILPQTVUTQQPPRONNLMKKGKNSUUSRPQQONMQPRQVVVSPMLJJIJLMONNMNLMKJKRUXZ[XVYX\^a`YWUVVVRQPRQVXTTVRPMRTYYTSZY^__]YRNPRSDD<>HJFN\]`^EJDI\ZPFJSKKUWRSFEHFECCGGIFAFE?FW`a_WVWUOMNOPRPJ@;<BHNPLHHLOPOMMJHGEECCDEDGFEIJORRVTTTQOONOONNMKMOQSTWVSQONMOONQQPRUUUTRPLHIJILJMMNMMMJKJKOSUY[YZWW[adba[XYWTROLNPVWUSUQIJKOSVTV\\_\ZWTRRRTRBD9>LOKSeba[BF?9OQSMRRPQWZTRFABEEGKIEGEBGGCIYbc`TPVROLMOVXXNA<=DGLLHDFHHJLJIFDA@>>?@ADDEGGJLOTWTTRQQOQPOOOPPQRUUUUTQPOMMLONNNPRTTTRQNLJHGHIHLKLMNLNKJHNQUWYXWWZ\`bea^[YWTRPMOOQSWURNFGGJOSY]^_`]TSVTV]^TGJ?AJMMSWV_`?DF?MRPLIKFN\VHHC@EJOIAEGGDGMLLOY^`ZPLORLKMRZ[XOC=>CGJKHEEFFFJGFD?>>8;?ACEIJIKKNRRTRTQPQRPNOPOSSSSUUWYURPNKMMNPPOQSVWURONLIGGGJHMMLLJLKLLKMLPTTUVTVXW[^a^]YVRQMMPQSUUSPKFEEHPS[[\^`YRRYYW[`YONFHNPOPORc\IGJCJOQQHGIERWMH>?>HRJBBEEEJKJJSYZ[YQTTTMONQSXUQEA?AGHLIHHIGKMKID@>;>?AEIJMPPNQRSQSSRPRRSSRSRTUVVVVXZYUSRNLOMONNPQSTTVSPNKGHFEFHKJLMMLNLLNIJNPRSTRPQQUW[_`\WSQNNNRWWQLIGEFNPW\ZY[]`[OPUSTUSRTQSQ[]WVXY_UCEAAHAKS?:97HGMPGNKIHGHIFCCFEEJQaa[YZ^^[VTROOKNNFCADEKLKLJJJKOOKEA?@BFIMONRTUVVVUSTRRSQQTUSTUVVWXYXYYXUTRNNLNNQPRSRTTUSPNLJGEHILKLNNNMNNMMJHLMRSQQOOOOTW\`^XWTQPPSZVPKFFIKMPXWTUXYZXRSVSUOLJPOSSV\VX_``XJ?>?EAHK=CA?FJJOMHFIHGJLJFGDCFHQad^X]bc^UTTPJGJJFEBCELNJJKLJMPRNGBBDGNOPUTUVZ\ZWURQOPSQSSUUUUVVWWUVYVYUTROPOOORRSUSTSTRPOLMJIIGKLNNOPOPMOPKLLONPPQQSOQSW[^^ZYXVUUWYSOIJKMLOMOPMPSVRSSSWUOIIINPQKNXUUXWbZ@6GBTNPTMKAJRKKLRMILKIQXOGJIEFJScd^WYa_\SMKJGEJIDBA@EHKIMLOPPSTOHCDHJPQSRWTWZZ]YUSPNPNRSSSUTSUXUVVWVXWTSQNNQQRRUUUTTUSRSONMKJLKLONOPOOPQQRLMLPOOPSUVTUTUYZ[Z[ZXTTURQKKKIHJKPQPNOQSNPLJLLKNOJRRONRTOLVQYXC?MHTPUOFICEMLDGPMNQLKTULJQOKLLT]^ZTZZ[SHFGFFDEGGECBFIKKKOPPRQROKFFIMPSTTVTUVXYYWSOLOPOQSUUSRTTUUUSUUSSSPOORSTTSVVTSTTRQRNOMNNMONOPPOOPORPMMMONPQUZVWVTRSUSVWXTROMKMJKGFCCGLSTSOOPOJ?98<KRSRXWVRGG::OIML]]]^ji[OB=CDGFDBYa`[VQOPJMRYWUSWTPPPPQRLDADA?ABGLMJKLNLLPSRRRSTSNLLLQQSUUVTTUTWVWSPLONNQRSQSRQSUSQRRRRRRQOQSSUVWXUWTTSSSPPOONONOPQPPPQQQRSNNQORSRZ[YVSSNOQSRVSRKJHGHJIFD>@AHMQQOIIKE:347HPPORV\YFI?8MJ@JZdc]lk_R@8@CBB=G[ac]`URUONRYYZXWQNMLKMLIAABB@?AIMNMKKNMOSUVSRQSUPPQPQQSUSUSTTQVVUTQNNMPPSRRPMNNQQNQSQRRQPOQRUTVWXYWWVVSRROOOPRQRRQQOPRPRRUQSSSTSVW[XVSPNPRUVTPPLJGGGFHECA?=>EFKJB?<<6:=AKMDFQ]b\@857IG<?`iWZbZW[A2@>@?<K[aYRb`ZQEIOP[_WWQMIIJKKKHEEE@B@FLNMMMLMPTUVSPQTSRSTROPRSUVTUTSUVWUTROORQQRONONNONPOPQQQSQRQSTVVWXWXWVVUTQQQQRRTRPSPOPPPQTTWVUVUTUVWURRPRRSUTVRROKHHEEIGD@=<@CHHH?<:7:=BEOSGJU[]^@48=?B9=bg[``_Y^:9?;@??FUXTT`bWNFLQVZ]XVTSMKIIFLLKJHCBAFJMNLLKLNQUXVWUUVTUTROMPQUVVUTUUYWWWTTQQPONMNMLNLNNPQOPSRSTUTUTTXVXVXVUTTRSRSRRTSRPPNOPQRQS[YYYWUTRUQPSRTTUUVWVRQNJIFFJLG>?@DKJKHBA@@FMHGJMKR\\`]HDCF@;AAVXVZ]`]]NJIIAE;6IJHPNKNLTTZ`_\YUVUOMMNLNLNNKF@>CHJKMNLKMOUWVZYVVVUSQNLNRVWWWUVXWY[[WXUSRPOLJLJILMPONPQRUVVVUUUTUUWWVXWVTTRPRRSRRQSOOPPPPQT]ZZVXTUTSQSSUVUSTUUVTRSNMMJKMIA<BGIILKEC?AIKDDIGKOX^\TAEDFCADF\\U[^gbWPNTRF@19LNKJGDLNXY__\^\W\YTNORQQOPQMGB?AGHHKNNMMRVYZ[XWUUVQOMMNRVXYVVSVY\^\[YURQNLNIJJKKNNPNPQRUVXWXUWUWWUVWWVVVTQSRTUSRSQPPQOPPSS]YWUTWVVUTXXWUTSSUUURUSQRQKHJHCAFJGEKOJD@BFGEACDPLOVVM@?@DHIGDVcecWXYPC?FC=;=ALLOPIHKSXY_^VZ_YWUUOKOQPNMPRKGAEIGILOPQQSWX[XWYXWUQOMNNQVYXWTRUXY\[ZXVRNMKLHIJJKNNNNOPQVVWYWXUUSTSUVUUWSUSTUSTUSRQPQPPQROS