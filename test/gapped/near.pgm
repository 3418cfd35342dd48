P5
192 128
255
PQRJHCHKHJQNVKBH^kcQFR`\^_ZTHFDGJPOS\\ZRPJHHFCEJOTYYURMMNONMPPRTTVTUQPPJJIHJIJJJJKHJIJLNQUUVXZ[YXXUVSUTRTSRSPQSOPNPMOMNONPNNPMMOMJLKKKJLMPONQRSTRSTSTURRNPQQOONPOOORQQRURTUWRWTUVTUSTSURSRRQOQPNQPMKECFJNOIJRXLG]f`^OU_`b^\VIKHJNRSW]]WTLGHGCCDKOUXURPNMNNPOQRSTVUWTQPNKJIJIHLIJKLJGGJLPPRUV[YZYWWXUTRRRSQRQQRQPONMOLPOQMOMONMONNMLJLLLKLONPQPQTTTTSTRROQQQPOPOONQOPORQSQSRUTRUTUTTSRSQQRQQRQMONSPPMEBFFCEA?LS\\Z^WVY]X]`X[WOONOORVYZZWQJHFEDEHKRUWSQNKLPPSSTUTXXWVUTPMLKJIIJJIKKJIIILJMPSUWYVYYWUWTTQQQQRRQOQNOPMMNMMOLOPNPPPPMMLLNMLMLNPQNPSRQTURURQQQRQPPNNPMPPQQPQQRSSQTTSTUTSTSTRQSQRQPPNOMTRQOFDHDCECANMTT_aXV__^Z\YXXONPQRVXZ\XTONJJIIJLPVTUSNLMMORRWXYYYYWVTSRRMLJJIKLKKJKJHILMNQRTVVWXYXWUUSSSRRPRQOOOOMLLMLNLNOOOOPONNMNONMMNNPOOQSRRSTRRTRSRRNPOONOPNONOPPPQSTTRTRTRTRSSRTRQRPPPOOPMPUQROKNQMKIKLDB?LUWP\bfc`YY_VIJNSZ]]ZXVTRQPNOQNNTXYWPONLPOUTW[]ZYZYVUUSPOLKMKKLKMKILMKLMNPSTVVVXXVWTVUSPSQOQOMNMOKJKMJKKLOONNPMPPNMNONMROPQPRPRSQSRSQRQQOQPOOQONOPOMRQPQQQQTRSRRRSTTTSSRQROOPOOONTSPRNPOQOKLOHG>G][R[cb[^TU`WMGKP[a^XVVWVVSSSQRSVVYVTNLMPRWUZ\[]\ZXXVVTSOMMLMLKLKMMIKKLMPPQRTVXYYVVVTTRSQQPQONNOMLJMIKJKLMMONNPNOOOPMNOOPQPQSPSRSRSRRRQPQPOOOOOOOOOMQOOPQPSSTSRRQQPRRQSROOPQPOPOOTSQQRQKIEGPRJJSXbfZ`lj]\MLZXQJHN[_[XXWYYXUUQOQRUVVTSOMNQRUVZ\[\YYWUVUTROPMNONNLLPNNKMMONQSSVWWWYYWVUUSROQOOPNLNKLLJJJKKMKOONOOOPOQPOOQPQPRSTSSRRRTQQSSPPNONNONNOOONOOOOQQPRQORQRRQQRRRQPNQOPOQOPTURPOMGGDEUTQLUMa\RT_c[WNNVZSPNS^aa]XWWTTSPPNNLPQRPPLLNPRSTWYXYWWSTUVSRSROPOPPOONNLOLNNORTUUVXXXXWVTSRQOOQNOLNLLKLKHKJJKJMLOPMQPPPPRQRQPRSSPSQQRQRRPQQPONNOLNONOPNONPPQRRRQSQRQQQQRPPPPPSPPQPPPNWYUQMHGIFEKLTQF?;=AEEBACRVWVTTUYceeaZURPPMONLJKJLNLKIHLMORTTUSTUTSTSVRRSRRQOQQPPNPOMNNOPSTUWXXYYXYWWUUTRQNPOMOKKJLKJIJLLMLNLOOOOPQORRRRQTQSSRQSTSTQSPPPPPNNMKNLNOMNPOQPOPQPRRSRORRPQPPQQPPNPNPNOUUVSJGKPKKMHOMIJCA9=A@>EY_VVQSX[^dgbWPOLIFKMJKIIHHIHGGHJLNOPRPQPPQRQTUUTRRSSQQQQOPPOPOPQSTWWZZY[YXXWVURSPQNONNMLKJJKIKJJLKMKOOQNQRRSRPRRRSTSTUSRQQQROQPNNOPONMMMNPOPOORPQPPRRRPSOQQROQOPORPROOQNUVUSKIQUJDFBLLGHCFCD68=BYa\YORXZZ^^\QNKJFGIKKJIHFEGFEDDFIMOONMMLMORSTUVUUTSTRSQQPOPPQPQQUVVXWY[XZZZVWTTRRPNNQOMOLMKIJLKKJNNLNPPQQPQSQRTTQSTURRRTOSRSPSPPONNOOONMOMNNMPPPPRQSRQSOQPPPRPPOPPOPNPOORUWSIHMTME>=JHBCD;IH9;:FSWWWUTXXVZ[XOKIGFDHKLLHGFGFHFDDGIOMMNMLKNNRSUVWTTVUURSQRQSQRRPSUTVYVYY[ZYYWZXUTRSQQRQNMKLLIKJLIJLLLMMNNRRQSTUTSTTSTTUSTQRSQRRRQPPOONNMONPNPOPOQPOPQRRQPQRQQONRRPPNNPONPPPSUPJFGLLK==NISUC>IQLSGMRSMPV\USQSXUNJIFA@DIIIGEEEGHCFGFLONMKJJLNNPUUVXWXUUTUSTSPQPRPSRTTVXYZ\[[ZZXYUVVSUTSQONONLKLKLKKLJNKKNPOQOQTRSTVTSTTSSSTRSSORQPOQPONOOONNONOOOPRQQRQQQQQQQONPPQQOOPOPPNONPQRRPJGHFFEEHIVS?GKNVUNOQSIJYZSNOPTRNLGFB@ADHGEEDFIGFFGJMMPOKJKKMQTTVWXXWWTSSQQSPPSQRRQSRSWYYZ\[Z[[YWUVUVRQPQOONNMLMKKLJHIMLNMQQQSSTTUTTTUTRSQSQSSQRPPQRONNOPNLONNOQQRPOPPQQRQRQQOPPPPNOPOOPPPOOXVUSQMKMEJOHQWVR@?JKGHSVTTOWZ\TQRPQPNNLGC>BDEFECDGIJJJJLOOOMMIKLRRTTUXYWVTSRRPOQPQPSSTRSVUWWYYZY\][ZYWTWUTTRQOLNPLNKKKHLJKNNMOOPRRUSTUVUUUUTSRSSTRRRRQRONOPMONNLONORQRQPRRRRRQRRQQRRPQONNOQNOOOPXURUVQOKENNK]Y[L<DBCFCQVQURWXXQRURPKNNLHDCDFFHDDFIKOMLMONMMLIHILMRTVVXWUVRPQPOPOOPRRQSTSTUVXWY[Z]\ZYWVVUTTTTQPPPNMNKLJKKLKMKLMQPQSRRTTSUUTUSRQSSQSRSOQOPQQPPONNPOPPRQQPRSORRSQQPRQNPPOOQPPOPOPPROOPU^bZSQXS\ngjcIDUVMKPPHGCCNTMLPMJMMMLFEEHIKJFHILOQRPQOKMLHIGILPRUUWWVUSQNOMOMNOOQPQRRSSTVXWX[Z[ZX[XUVUTTSSRQPPNONLNLMKJJKNOOPRRRSTUTSTUTUSRPSQRRQQQOOPQPNPOQPPRPROPQRQRRRRPQQQQPOQQOOQPQNNPOQPKLNV_`]YZYXdmfjkHFWTURQRD@>>MRNJKIHIKKJIHFHLOMLLLNPSTQQNKJIFFFILOQUUWUVSOONMJMLMNOOPQPRSSSTUXWYZXZXZYWXUSTRRRRRPONPMMMLKLLMKNNOPQRSSUSUTSTRSRRQRRSQPPOPNPOORQPORPRPQQPRQSQSQQQQORQPPNPQPPPNPOPNQNLOQV]bagafeipgeEEELRRNNGFA@JNNLHGGIFKIKGGHLQNOOOPQRRSPMIIFDEFILNQTWUWQQMMJKINJLMOONPRRQSRSWUXYXYZZ[WWWVTUTRQQPQONOMOMMKKLLMMNNQQSUSTSRTSSSSPQSRQPQPPPQPOPNPPOQQSQPQRRORQQQQPPPQQPORRPOPPPOPPPOPUPONMV[dfc_amkgdHE?CWXRNFKGDJILKCEHJKJMJIHHJKNOOMOOQNOLKIFCCFEIMORUVTTQOJJJKIJJJMKMMPPNQQRSVWWWXZYXXVXVUTSRRQROPQPOMOMKNKMKLPOOPRQSRTRSSQPRQRPOPROQQPPOOPPSRPRPQPQPRRPRRQPRRQQQQQRPPQOQQPPPPOQPP\XWTKHNPMLRWfhe\WKGGMSJHLLIFFFHDDGKNPQQNIIGHJJKLKKMKKIIHGEEFFFINQQTUURQMJHHHJIIJJMMLNMOORSTTWVXXYXXWXVVSTSRQSPPNOONNOOJKLLMLNOOORPRSSRTQPPRONNQPNPPPPOPPOPPQOORPNRPRSSQRQQRQPRQPRQOPOPPNNPOOONNO`^^YLIKJINMTljfaYQGHHJIKKFJGFB@CDFMQVWUNJHIHFJJIIIJJGIJGGFDFDFIKNQUUTSPLJHIHFFHHKLLKLKMNPRSTVWYYWZXWVTWTQTSRQQQRPOPNNMOLKLNMNMPOQROSRQOQQPPNQQNNNPOQQOPONOOQQPQQSQORRRRRSRRRQPPQRQOPMQONQORPONMO^^^[OIJFKNJRam]\K@HBCCNP@>GLHA7:?DIOY[YRMKGEEEGEFFIIJIJHIJGGEFGLNPSTTQNMLIGGFGHJJLJJLLLOORRVTUXVWWUVTVTTRQUQQRPOQQPNQNNMMOMLNOOOPQQQRPQOOONOPMONNNNOPOPQPPPRQQRPPPRSTRSQRRQTQQQOQPQPQQOQOOPOQOOQ^\[WKFAGLTQQ\e^`JGJAEDUR=@MPKB;<@FJRX\YTMKIEFDFHGJIKLNLLMMIGEDFIORSTTRSOLIGEGGGHKJLIJLMMPOUTVTWVWWWTTSSTTRRSRQORPPNNNPNPMMNPNLMMOORPPPOPNOQONNPMONOMOPNNOQPQQOPQSRPSRRRQRQQORPPPQPRPOPOPPOONROOPXVSQJDBIX\WLGPXVPBKI>EQKBDIQNMKIKNQUZ\YTQNNJEEEGIKPQQRQPKLJGFGFJNQTUTTSNLLGFEGHHKILLMKLNPRTVVXVVUTTTRRSQRSSQQRRRQQPOOPNNQLMONMLMOOOQNPNONOMMOMMMNONNOQONPQQPQQPQRRQPRPRRRQPPQQPPQRPPRRQPOPRPQPOORQPOJDCDW\WNJITKKMMF9AIDCFMQTQNNNPRVWZVTTQRLGDEILPSUUUTPPLLIIEGJLRTTVVSPMJEGFGIJLLLMKJMMOQSUWWWVVWUTRSSTRSSPRRRRQRPPOOOONNONLNNPNPOMPONPNNONLMMOMMMLNNNOOOROQPPOSRQRPPPRQQRRROQQOPOOOPQOQOOOOPONNSROFGFJRRWTHJEFHEFA>D<?AFQUTRMOOQRWXVSSTSSMHECGMQWWXZVUQNKIIGKNQRSTWWTPKIHEEFGIJKMMLLLNOQSTUVWWVURSSQRSRPPPSQQSQSQQROOQONNLLNPMNMOMOONLLLLKMNKLLLMNNLNPNNPNPPPRQOQQSQOOPQQSQOPQOQOQPPQPQMPPQNNNKQSPMPQSPPY\LKFJJMFFIE<<CCOPSPLNMMRTUROORUSOHEBFJNRWXZYVPOKJJJKOPRTWUVSQNIFEDGGJILMMLLNNQPSVWVVUTTRQOPOQQQPSRRQRRSRQRQOPONNNOLOMOONNNMNONMNNKLLMLLMMLNNNNNPQQQRRQQQQPQRRQPPPPPPPROQMQPMONOOOPOMPHMSVY]][[UXVNQJL@CJPON?:89FOPMIKPOQRNMNOVYWSJGDEHKOSYXYVROMIKKLPSSUWWWRPLIFFHDIJJKNOJLMNOSUUWWUTTRQOPPPQRRSQRSRRRQRPQQPPQPQQNNMLPOLMPNNMNLMNMLMKKMJLMMNMPQPORPRQQQRQRQPPOQPQQNPOQPOOPMPNNONOPMNNGKNV^ba[WWVWTVOJFANKLG><;9AHPJGIMOOQLKKRYXXUNHFEFIMOWYZVUPNMLMNRSSWVUTSOJHGEFFFKLMNPLNNNQSTVUUUTTSQOQPPQRPROQSRSSRQSQRPRQPQNOMOQOONONMMNLKLLKLMNLKLLMMNONOOOPOQPQPPQQQQROPQQQOOPOOOPOMONNMNOONNNNLJKX\[SQT]TFLD@IDDCD@<6:;<@IIEIKLPNJINQUWWRJFGEGHINRVWUQPMMMPQSTTTUTSRPKJEEEHIKLPMPNPPRQTRVVUUTRQRPONOOQQNPSRRRSSTTSRRPSPOOMQNQPONPNMOOMMMKLJLLLMMMNKMNNNNNQPQPOOQQQQRQNPOQQPOPOOONOPPNNOONNMNMSMGJSWWVRV_TEF?AQHDCEH==@A=?GIEFHJKJGKOQTTRLHFEDFFGHOQTSRNPMQQRUTUVUQRPMKIGGGFILMOMPPROSSTUVUTUSTPPPMOPMQPQPRRRSTSRRSTQQPQPQOPPNQOOOOPMMMLNMNKMLLKLLMJNNPNNNQPNQPQQRQPSPQQPPQPNNNOPONNQMOMONMMNNROSOMMUXVWXWKLJFMFSJGEGGCKIKJFGGCCCAEKPQQOLIFECFFFEGJIMPOPQRRSUTWUWTSOOMJIGFFIIMLMPQSQSSUTVUUSVSTROMNNOPOQPQRPRSSSRRTRSSTPPQOOPQQQOOPONNNNLMLLKLLMNLLMMNONNMONPORQQPPNQPPQPOOPNOONMONNNPNKMMLNNMRUWSNPWTWZXWDEJQRKIKFCLMEKOPJHMK?==>CHMOPNKHEDFDFCBBEGIJOQRTSSUXVWUSPOMLHHHGGHIKNNORSSSTUUUUWTTTRQQPMONMNOPORQPRTUQUSQRSSSQSSQPQRRQPNPMPNMNNMLLLLLLMLLMMNMONOOPPPPPPQQOPPOQOOPPMQONNNNMNNOMLLMMMSVWTSRQTaaXXHPNPRP?BUQSOHMPNLMTMA97;AHJKLNKKIFDCD@B@BDFHMQQTWVWVWVTRPNMLHHIIIJKMNONQSRWUWUWVVWUUTOQONONOOONOQQPRSSUQSRRTRRRQRRQRQQQQOQOMPNNNMMOMLMNMNKNLPOLPOPQNPOPPQOTOPPNPNOQOONNONMLPLKMMNKMMQSUQTSPOZ[[XQWTOXODBSQILIPTPKKOK@:8<?CFHILMLMIHD@?A@?CAHLPUWVXWWWUSUSOMKJIHHGJJMMOPQTSTUUUWWVXSTTRQONLPNNNQPQRQRSSPSRSRTQSSSTSQSQSQPQRQOPONMPONKLNLKNMNMNOOOOORPROQRRPPQMOOPPPPRMPPOOMNNLLNNLLLLIMLKRPNLPSVXS[HGPFIPNOPONOYTLFGB@=<==>CEHLNNOKGFD?@??ACGMTUWWWVWXXSRPPLHIHFGIJJKMNQPSRTVSWVWWUUUTTSROOPPNOPQQPPQPTSPSUTRTSTRSQPRRQQROQPQQPOOMNMLNNMNONNONOOMNPOPPRQRSQOQPPRONNPMOMMOONOONNOKLNNKGHGGQUQPNRVTTYELMIMMJONNNLXWPIEC@@=::;@DILOKPMJGECA?@ADJPTUVXXWVUVTTRQLIJIGGEGIJLOOPRSUVUTWVVUTTWTSSPPOPQPPQRPRRSTQSSTRSRSRSRSSSRRQSRQPPRQOQQNNNOMOLMOMNNMPPMPPQPPQQRQPOQPQPPRPPOONONONMOLMNLLNKOLJKTZXVOQaaLOOSaZWXRWMLKKSTKLKEB??>;=BEMNOQQQOMHFDCCDJLUVWXXWWUTTTRQPMLHHGGHIGJMNNPQSRSTUVTTVUTRRTTQRPPQQQOOQPOQPQSSSRRRRRSTTRTUSSRSTSSQRSQONOMNPONOMMMOOMOPPOQOQORRSQPRQOQOPPOPONONNMNOMMNMLNKVSPQRVZTQU]_KQU\\[RSXTMNMIKMJHMKGFDA?@EKOTUWUUTRNLKJILORVXYWWWTUTTQQNOMLHHFIGJKKMNNQOQRSSRTSTUVUTUTTSTRQQOOQOPPORRRQSQQTSQSSSQRRSTSSRRQRRRQPPNOPNNOMMNNOOQNPQRPQPQQPORRQQSOPQQQOOPPNONMMMOMMLMML]YVQLINLKLVZHLXUISGQ^UVYNH?ALQNOQNMJGGJOTZ]^\XWTURRQRVXVYXWVWWUVTRQNMMLKIGGIFGILMMOPOPQPSSSSTTUUTTTSSRRROOQOOPPNQQSRPRQSSSTSSSTSRTTRQRTQQQQPOOQMPPPOONPPPPNQPPSQPPPPPQQRQONQRPQPQOOQPNNMNMNNMLMM_]YTFCIIILXVEGORLMBIZTUWMF8?NTOOTSRQLKORZ]bb^^[YVWUVYZ\ZZYWUVUUTRPPNMKJKJHHILHLLJKNNPNPONQPQTUTTVTTUTURSQSPQPOQOORRRQSSTQSSSSSSSSTRSSTQRQPOPNPOOPPMONNPOPPPQQPQPQQQQQRQPRROPQOPNPPQOPONNONOMMNMNb`\SE>BEIPRIAAJVUYNT]TONC=5>SULPUYXVTRQX[a`^]^YZYWXZZ]^\[WXYTVTSQPNLMMJIHIFIJHJLMMMMOPPQOQPRRSUTVTTTTTSSSQONPOPOQPPRQQSSSRTSURSSTTSSRRPQQQRPOQPPMOPOPQPPRQOPPPPQOORRQRQRPOQQOQOPPPPNPQONPMMNMNMMa]ZPD??AGJMMNPWZ_SSPTSRSD>=EQVPQY^]YWUUUZ[[\^][ZZZYZ]\]\\WWUWWUSQPONMMIJJIJIIIKILMNMNOOPPOOQRTVTXSVSUTPQQPOMOPPONPPPRSRRQRRQSTSSSTRSRQRRQQPPPQNORPOPPQQQQPOQPQPRQORQRPPRQQSPPNPQQQPQNOPOOPNNOMNM]\SMGFFFEDSV]VZ_RJQWXXW]OMQSQPMTZ\][ZXWWSUVWX\ZZZYZZ\[]ZWWUSUVUTTQQMLKKIIIGKKMLLLNLNNPOOPOPRRSSTUUVUVVQTQPOMNMMPPOQRQRTRTTRTRSSRSTRTSQQQQPSNQQQRPOQQPOPOQPQPPPPQQQPRQQORQRPQQOOPPQRPQPOQOONNQNMM_YOMMFDDCDVZc\UZNNNYX^]_RKUVKNOUZ\[VWYXURPSTX[ZYXZY]ZZZXWTRSTUURTPOOLMJKLKLJIKLKMMPOPOQQQQQQRTTTUTUSSRSPONNNOOLPPQPPRQRQRSSRSQQTPTQRSSRQQRQPQPQPQRRQROQPOOPSRQQPPTQQQQOSRPQPTNQSPQPPPNPPPOOOONNL_[UTPMDCIOS\fcSY^WPZUZ_ZKHKOMOSUVXWVWXZUSPRTVWWWXUXX[ZYVTQQSVWVTTQQOMLLLKKJLLJMMKOPPRQQTQRPPRTTUSTRRRRRRPNNOMMOMOPPRSRQQRQRRRSQRTSQQRQRRSRQQRPQQRQRQPPPPPPOQPRQPRQPQRQPRRQPRQQRRRQQOPRPQOPPNPORO^WXYWOEESUXSZ]RV\SWZNPWVKNRRSTTVTTVTUVUQONPSUVVUTSUWVWUSSPQRUVXWUSPPKKKJKKJKMLMPOORRRQSSQRRSQQSUUTTQTQQQMLMNMNPNPSQRSQPQRPQSPPSRSRSSTSTRTRSSQRTRRSSTQRPSRQPSRROQQSPQPQPRRQNQQQRQPOPPQRPQNPOOQORNYTZZ[WNNVXZTQNNJQQXSID=HLR]`_[XVRSUTSONNHJLNSUTQQPQTUUTRPPPRWUYVTSPMLJJHIJJLLLNPQRUTTUUTSRUVSSSSRRSSQNOPNNMNMPRQTPQSQSQRSQRSOQQQRRQPTSSRTQQQPSTSRRRSPQQRPOQPRQPPRPQRPPPPRQPRQQPPPSPOPNQQQNOPQQONQRTV\\UT\_ZVNLHFIWQVK@?@LZcid^]VQRSQOLJFDEGJNQRNMLPRTTQPOMPRTVVTSQNMJGJIIKKLJNOQPRUTTUUUUTWTRSRRQRQOROOMOONNNPQQRQRSRSQSPRORPRRPSPPQTSRQTSQRRTRRSSRRQRRQQRQRQQROQRQQOPPROPRQRQOPROROQQOPOOPOQPPNPOOSUSUZ^^TQIITRKTMMHAAAU]aebaaZOONKIJJFCDGHNPOMLLQRUSPNNOORUTTUROMKHHFGHJJKKOPQSVWUVXVUWWUTTRQQRORQOMNNONNMPNOOQRSSRQQQRRPQPQQQRSRSSRQURRRVSSSRRSRSSRTRQPRQQQQRPTRQQRPQOPQRQQPPPQPRPOPQQOQNQPOQOQRVTQQTVVOKKMSZNKRRDGEDV]^]`bbYPLKIJKJHEDEHLLNLJJMPTQPNNOPPUVVQRMKJGFGFGIIJLNQQRVXWWTXUWVSTTRTQOPPPNLNMNOONPQQTQTRTSSSRQQPPQQQQQQQRQQRSTVSSUSSVUUUSTSQRTRQRQPRRQSQQQPPRPPPQRQQPPOQQQQPRQQQPOOORTWZWXRGELOYVRRFFJMKE>;BG^f]YZ^_ZQLKLQSRLFEEFHIKKKJLQPRRQONORSURQQNMGGHEGGIJJLONQTTUUWVXXVWTUVSRPPNONNOLOLNONQPRSTUTTTTSQRPQPQQPQPRRTTUSSTUTSUTTRUUSUTRRSTSSRRRRQRQPTQPQROPPPQRQPORQQPOQPPQQPOPOQXUVYVRHGONZYVUHJNKIB<>FK]f\WUXUVOKJKRVTPJFDEFGKJJKKNPSQPORRRTSTPPMKIIFGIIIJHKKOPSUWUTVWWVSSTSQSOPOMNLNNLONQQRQSTTTUSTSRSPPOQPPRQRQRTTSUVUTUTVUTUTUUTUSSRRRRPRSQQRQRRPPQROPPQQQPPRPPPQRQQOQOPPPOORQNQNMQVXU[XYUMMNEBE@EGK`e`YYWRQRLILQVUQMIGHIHIHJLLNRSRTRRSRTSSSMNMJIHIJHIIJJIMNQRUVVVTUTTSTSOPNNLLKNLNNMPQRQSRUUTUTSTSRRRQRRRSQTRRSSSSUVUTUUUUUTTTVSUTSSRRQRRRQPQSSQROOPOQQQPRPNPRQPPQPQOQPPQRQMNPMGJUXVWUNMSMJJDELGHEK\c^Z[XRPRSONOQSRQKKHILMLNNNSSVUWTUTWUWSRQRPMKKKKIJHHIJKNPPUVTUSRRRRSSOONMMKOJNLOPRQQRTTSUVTTTUTQRRPPQQRORTVURTSUVUUWWVVUVVUUVQQSSRRRQPRPQRRTSROQQOQQQQOPOOQORNOPQPOPQQOOIJNLIJNTMPIG:@==LQWWPUWYQUYY\\WX]^XRMOSSRQNPRQQSQTSTXWVWXWUXUVUSSRQOOOLMMJIGGHJMNQTTTUUURPQOOPOMLMLKLMMPMQRQSRTUUWUSTRSTSRSSSUSRSQSRSURTUWUUVUVWWUVUTTTUQRSQRRSRTQRQQQQRQQRNQQNPPOPPPPPNPROQPPQRJMOQPQSUPUHF>;C>U\`[WT\\SQW[\_\]ab_YSQTSVTVWUVWXWWVXXY[[[\YXWVUURRQPQNOMLJJFIHJKNORRSTTRQQQONMNLMKLMMOLNQQQQVTTSWSTTTRSTRQRQQSSQSSRSSUSUUVVVVUVVUVVSTUSQSRSTTSRPSQRRRQRORPRPQQOOPOQOOOOPQMROOPNPKKLOV\YX\[MIB::=RW[_UU_^QMY]_bc__bb^YUUSXY]\ZZZZXWZYZ\[^\[ZWXVTTRONPQPONLHFFEGHLOPQSUUSRRPRMMNMLNKKLJMNOSQRSTTTUTTTUTSQRSRRTQRRRTSTUTTVWUUWUUVVVUUVTUVSSSTUQQSSPRSSSPQQOSPROOOQOONOONQPOPOONNOMOKJKNUXXXWRLH@<<9[YW_Y^b_VSZ\eec^__a_WRRSY^]]YZ[ZXYY\]\\\\\[YVVVPOONMOMPMKJGEFHHLOPUSSUSQOONNNMMKLMKLLMMOPQSQRSSUTSSSRTTTSRRQSRSSRSSTVTSUTVUUTUVUVVUUSTRVTRRQRQRSSRSPSQPPOPQPPQQQPONNOMNOPOPOOOPOWTWWSSUVNPGFII?BSZ[^\[^\]\\`fg`_]^\ZVNOSY\^]XYYXXZ[[\\\Z]Z\YWWRNNLLLNNMJHHHGIIJLNQRSUSSRPPOOMNMNLLKJMLOMOPRRPRRTTSSTRTQQRSQRSSUTRTUUUVUUTUUUWTWTUUWTUUUSRTRTSQSQRPRQRSQPRPQQQPPPOPPOONPPQMONPOOOZ[[YTPUSNMGKKOBEJW^\RY\WYXZdghc]\YYWSOKRWYZYUTUWYZ[]\][\[\\[YTROLMKLLMLKHHIIEJJMMRPRTRRRPNNNKMLLMJKMNMNOPQPQRRSSUTTSQRRRQRRQSQTSTSUTTTTUVSUUSVUVUUTRVSSSTSSQSSRQQTTQRQPQQQPQPNOPOONROQPPPPPNOLPN[XXWRKQRUVMMGOEJP[[RRVXPMOXbgjf`ZTRRQPOQUXWTRRSTVZZ[[YYZ\[[WWRPQMJKLKKLIHHFHLIMMPQQTSSRPQMMLMLNMMMNLMMOQQPQPRTSSRSSSSQQRSSSSRRSTSRTUTUTUSUUUUVVVUVVTTSRRRQQRSQRSVSRQSRRPORQPPPPOPPNQQNNOOMOQMONOUVRPOMORQSSMOREIRXPPU[UTPQU]bec\WSPQPPPSSRTPOPPRVXYXWXVVXXWWTSRPLNJLKLKJJILJKLMONPQRSPPQQMOONMMOMNMNNOOOQQQSQQSQTUURQSRRSSSSSQSSRSSSSSUSSTUSUVSWUUUUTRSTQSRQSQSRSRTSRRRPRQQPPQPONOOONOQNQOONONPMSOOPNOOQSQQOQOOPQQPOOPQQQOQSWVWUSTPOOQPPSRPQOOORTUTVTSUUVUTUTRQPNMKNLOLJKLMKLLNNQQQRRRRQQOOPMMMPONONONNOOPPPQQRQOSRSPQRRRRQQQSTSPRRTSSRSSSSTUUUTTTSTSTQRSSOQRSQQQRQQQRQPPOQQPQPPNPPPOOOOPPOOMPPPROQPPQPQQPOPPORPQOOOQQQQQPOONQPQOOOQQPORQOPPNOOPQRRQQRQSSRURRQQQNMNMNLOLNLLLNNLPOORQRPSRPOOOONMOPNOOPNPOPRNQPQPQRQRQQRQQPSQSPSSPRRTQSSTRRTSTRTSUTTTRRSRTSSQPSPSSQQQSNQQSPOQQPPPQPPPOONONNOPNSPNMQQPRPOOPMOPPOQNPQOPOPQONPQNOPQPQOPPNOQOQOPPPQOPOORPQRQROQRQQQPQNOPOMMNQNNMOONPOPPPQQROQPQNONPPNNNNPNOQOOOQOQPQQRQPQRSRRSPPRQRQQQQSQQRRRRQSTSTRSTSTRTRSSPPRRQQRPQPRQPQRPSRQNQPOPPPPQOOONNOOOPNONNNPPQOPPPOPORPPPNQOQOOOQRQPPQPQNNOPROPPPPPQOOOOPPOPQSNRPROQRQPQOQQPPNOPNPOPONOOPOPPROPQPQPPORNPOOQOOQQPOPOOPQPOQQQPQQOQPPRRQOQPQQQRQRQNOPTRTSSSTQSRTRSQQQRQQQRRRPQRQRRQPQRPQPROOOONOQNPOONOOMOOOQNPPPQQPPRPQQPQQORPORPPOOQOQOQQPPPQQPPQPOOPRQPPOQNQSONPOPPPPRRQQQOPQNQPMPNOPQQOPNOOSPPPPOQPOQOQQOPPQOPNOPPNPPQQSQPRRQQRRSPRSQQQSPQQNSPQPPQSRTSSRSPSRRSRPQQRQRQQPPPQQQRPQRPQOPROPQPOOOPNNNNNPOLNONOPQRPRPMOPOQPPPPOOQQPQPSPQOPOQQPOOPPQQOPOOPOPPPOPORPQQPOOQPQROQPSNQQPQOPPNPPOOPQRPRPPQPOONPPOPPNNQPPNONOPPNPQOQQQPQPOQQPOQPQQOOPSPPPQQPQQQSPQQRRRRRSRRRSQPQPRRQRQNPPOPSQPOORNOPOQOPPPORPONNNQPOOQPOPOPPPPQOQQRPPQOQQOOPSOQPQOOOQPPPQPRPPROOOPPQQOPPPOOQNPPPQQQNPPPOQPOONQPNPQPPOPOQOPPPQQPPPQPPOPOPQOORQNPOPQOONQPPQPPQPQQRRQQPPOQQSQRPQQQQRRSQRPPQQSQPPPRQOQPQPPQRQRPOQOPQPROQQOOOPOPQNPOOOOPMPQQRRPPORNPQPQQPPPPQMOPRPRQQQPPPQPOPQNQRQPPPOONOPQPQOPPNQOOOOQOPOOQQQOPPOMPRPPPOPOPOPQPONPPOOOOPROPNPPPPOOPOPQPPORPPQPPPPOQQQPPQOQQROQPOQQPQQQPQQPQQSQQSOPQPRQQPQQOQQSQQPRQOOOQQRONONOPPOOPONOOOOQPONRNONOPPRQPQQOQOPPPOQNQPQPQOPOPQPOPRPPQQPQPQONQNOQQQOQQQQPPQQOQOPQPROPOOPPNQQPOPPPQPPNOOPPPPQOQOQONNQQOPPNPQQRQPPPPPPQPQQQQOPQPQQRQQQQQPPQQQOPPPPPOPPPQQRQRQQQQPRRPPQOPNPOPOPORPNPOOPOOOOQOOPPPQQPPPPPNOPQPPQPPOQORPOOPPPOORQQQOOQNPORRROPQOONPQPOPOROPPPQOONOPPPQOOPQOPOOPQPORNOPOQONPPPQNPPOOPQQQQPPOPPQQPPOOOOPOQOPOOOPOPQPQOPPPOPPPOROQOPPRORROQPSPOQOOQQPPPPOQQQONONPOQPPPOOQPOPPQNONPOQQOPPPPRPPOPPQPNPOQPPNOPQOPQPPOPQNNPRPQOPOPQONSOOQPQPOPOQPPPQPOPPPOQNPOOQPPOPOQRRPPPOOPQPNOOPOPSQPMPOROORNQNROPPPQPQPOPPQOOPQQQQORQQPOQPPPPPOPQPQQPPQQPPSOQQQPRPPQPQQRPQPPPPQONPPQOOOQQOOPOQNOOPOPOPPQQNPOOQQQPPQPQPQROOOORPPQPPPPPQPPQQQOQNQONQPQQQPPOQPQPOPQOQOPPONOPMSONPQPPQOPPPQPNPPQQOOOPPPPPOQQPQOOQPOPQPRPRPQNPQPRPQOPRNOQOPPOQQOPOPPQQSPPPPOQPPQQPNPQQOONOQPQPQOQPQPPPPPQPPOOROOPRPOPQNNPONPOQPOPPPQQPPPOOPQPQRQPPPQOQOMOPOPPPPQPPOOOPOPOPQPPNPPOPQQPPNOPPQQQQRQOQNNQOPOQQOQOPQPOQOPPOOQNRQROQPQPNOQPPROPPQNQQPPPNQRPOQOPPRNPPPOPRNNPOPQPPPPPOQOPOPQOQPOPPPPPRQPPPPPOOQQROPPQOQNPNORMQPPPQPOPOQOPPQOOQNROPOPOPPPOPOQRRPQSQQQRQOOQRQQQQOOPOOQQOQOPOQPOPPPOOQNOORORPPOPOQPQQPOPOQPPQROQPMRQPPPQPQPROOPPPRNRPPNQPQNOPQOPPPORPPPPRPQQPRNPPQPQRQRPOOQQPOQOPPPOPPQQPOPQQQNQOQPOQOQPQOQPOOPPQOPPOPQPQQPPOQPOSPQPPOONRRROPPOPPQNPPPROPNQPQPPPPQOQPQOPOOPOQPOQQOQQPPPPQPOPOQQPQQPPPOQOOQPQOQPOPOSPPOPOPQPPPPQPPNPOQPQPOPQOOPOSQROPPQPOPOOQOPPOOQPOPQPPOQQQPQQNOPPPPPQQQOPQOPQPOOOQPOPONNQOPOPPPQQRQPPOPPPNQOQQRPSPNQQQPRPQPROQQPOPOPOPQNPPQQQQPOQQOONQPPPOPPPPPQPQPQPQPPOPQOPOOPPQPPNOQPPQPQQOPQPPPQRPRPMPPQQQPPPOQPRQPPQNPROPPQNOPQPOQOPOOOOQNPROPOOPNQOQQPOQPQPQOPPNNOQQQOPQQPPOPPPMPOQPPONROPQOQPQPPOPNQQPPNOPOPPQPNPORPPQRPPPOSQNOOOOOPQRQPQQPOQPPQNOOOQQQQPPQPOPQPNQOPOQQPPPQQQOQQOQONPPPPPPOROPPQPOPPPNQROPQOPPPQROPQORQPPOPOQOQQPPNPOOPQQPOOQMQPQPQPQPOPPRPOPOQQOPOQQOPPOPQQQOOQOOPOONPPPPOOOQPOPQPPQQQRQPOPPOORQPQPOOPRORPOOQPOOPQPOPPQPRRORQPPPNPPOPPPNQOQPRONNPPPRPQOQNPPOOPQOOQQPPPPPRRNOPPPPPOPRPPPOOOPQNQPPQOORPPPPOONPQPOPPPNNPPPQOPPPQOPOOOQOPSPRPPOPPPPPOQQPOQQONQROOPPOPQOPPOPPOOPQQPQQPOOPOPOPRONPOQQPPOROQPPQNOPQPRRPOOPPOQOOQPPQOOPQQOPQOPMPQQPQPQQPOPONPOOPOPQOPQOPPQQOPOQOQOQQPPNONPPQQQNPOOQRNQQOOPNQOPPPOOPPPOPOQOQPQPQOORPPPOQNQPQPOQOOPOPPPPQOOROPOPQOQPQPPOQNPQPQPORQPOPRPOPOQPRPROPPOOPPOQPPOOQOROQQQOPPOPNQOPRQQPNQQRQQRPOQRQOOPQRQPQOORPONQPOQQORPPPOPNRPQQOQQPPPQMOOQOPPPPOPPPPQONPQPPQOQOOOQOQOPPOPNOQRPQQPQQQPRQQPPQOPPPOQOPOORQPOOPQPONPOPPQPPRRQQQNROQQOPQRPSRPQQOOOPOPRNPRPPQMOPQQPOQQPPORPQOQQRPOPQOOROOQPOOPPOPQPPOPNPOPPQOPPOPOOPPOPQQPQPPOQOQQQRQQOPPQQOOPQPPNROPPPONOOPPQRPQOQPPNPOPOPPPQPPOOOOPQOPOPPPPQQONRQRPPPPPPPQNOQPQPQQROQOPRPOPPPROPOPOPOOQQQOPOPPPPQPPPPPNPPRORPPOROOOPROPQOPPPPRPQPPRPQOPQOPQOOROOPQPQPOOPRRQQPOQOPPONOPOQRPOQOOQQOPOPQQOQPPOQNPQQQNOOQQOOPRPQPOPQNNPPPOPPONOOPPQOQOPNQQOQQPPRPPRQQORQQOPPPPQQQOOOPPPQQPNPPOPOOPOPPOPQRQPQPPPNQPPQPQOPPROQOPPPOQQQQPPPNOPNNPQPQQNQPPOOPQPPQQONPQQOQORQQQONPQNRPQQQPOPOPQNROPPPOPOOPOPPQPQPOPPQPPQPPPPOQQPQPPSQQPONOMNPORPPQQPSOQPQNQPQORQPPOOPPQPQOPPPPPPQPOPQPPQQOPPNPQRRPOPPPPQOPQPOPROQQPOQPPNPOPPONRPPNMPPQOQPPPPOQQPOPQQQQQOQQRNOQPQPPQNONPOQPQQPQPNNOPQQPPQOPQQQQRQQPPPOQQPNQQPPPQPRPRRPPOQNPPOPPPOPQPPPPOPPPQQPQQQPPPOPPPPPQQQPNOOQPOPOPPOPPOQOORPOPOPRPPQPPOQOPOOOQPPPPPQQPQPOOPPPNQPPPPPOOQOQPQQPOOQRQOPOORORPRQQQOOQQPQQPOPPQONOQOQPPPQRRQQNPOOQPPNPPOPPOOPPPPQPOORQPPOOOPQOOPQPQOQQOQOPORSPQQQQQPPOQOPQOROOOPOPOPOOOQPQPPQRPOPQPPOQPQPROOPPOPPOPRQPNOPPNPORPQNQQRNPNPPOOQRPPOPQOOQOPPQOOOPPOPOPPOOQOPOQQQOORQPRMOQNPPRQPQQPQOOPQOOOQQPQPOOOOPQPPPOPQPROQQPQQQPPPPPPRPOPQOPQQNPNRNORPPQPQPPMRPPQPPPOQPOQQPPQPPMPNQQOPNOPQQOPPOOPPPQROQPRPONPPPQPONQNPNQQONOQPRPPQQPPOPPPROQQPOPRPRQPPOPOPOQQPRQQNOQORQOONQPQOORPPPOQOOPQPROPRQPRQQQQQQPPPOPPQNPPPPQOONPOQNPOQNPPQNQPONQPONOOQQQOOOONOOQOPPOPPOPQPQOQQPPOOPRQPPPNPPPNNPOQPPPPQQPPOOQOPOOOOOQQQRQQOOOPQQQMPPQRPOPPOOQOPPPOPOOPOOONORQOPQQOPROPOPPQQMPOPOQPPONQOPOPROPPOPPNPPPNOQPPPQPQQOQOQPPNPPPPQOQOPPMPQPPOOPOQQNPQNPQPOPPPSQRPQOQPQOONSQONQORPONSPPPQOPPPOPPPOQRQOPNPQQPPPPNQOQQPPOSQPRQOPPQQOQRPRQPOPQPPOPNPPPQNRPPQRQQQPPPONOPPPPPOQOPPRQNPOPPROQPQPQNPPQOPOPPNPOPPPPQPOPPOPOQNNPQQQPPONRQQNPPPOQOQPPPOQPQOQPQRQQPPPPPRQNOOQPPPQQPOPQPQPQNNROPNPQPRRQRPNOQONQQQPRROPQPQQRPPQRQRPPQPOOOPOPQQQMQQQPONPPPPQPQNNPNPQQPOPNOQPPQPPONPQQQRPOPPPPQRNPOPPPPQQPOQOOPPOOOPRQPOQQROQOOQPQOQQOPQPPPPPOOQQQQPPOQRONOQOOPOQONQOQPQOONONPPPQOOPPNPPPQOPQQOPQRQPPQQPOPPOORPPSPOQRPSNPONSPOQPPQQRPOPNOOPPOOPPQPOPQOPPOPOQPRPPOPOPSPQOPOPRQPPNOOPOPQNPPPQRPPQOPOPPRPPPPQPQPOPPPNOPPPRPOOPPPOORQPPQOPQPOOQQQPQOOQQORROQPPPQQOPORPPOPPSPOPPNQQQRQMPQNPPOPQSNOPNPPQPPRQQQRPPOPPOQONPQQOOPPOPPRPPQPPRPQPQPPPPPPRQPPOPOPQQOOPPOQPNPQPPQPRQMPPOPPNQPPOONOPOPPPQPQPPQPOPQPPPPOPQPQPQRPQOOPOPPPOQQNNPNOPPPPRRPQPQRQQOQPOPPQPPRQQPOPPQPRPPOOQOQPOPQQPNPPQQNPNPPRPNOQRPQPOPPQPOQPNONQOQPPQPORPPQSPPPRQQQPQPOOOOQQPQPQOPPOOQNPOQOQPQQQOPOQQOQPPPOOOQPQPOPOPOPOQPOQPQRRQOPQOPPQQPPPPNPONQQPPPPPOOQRQOPOOQPOPPRNOPQOOOPQPQPQPQPPQPPPNOPPNQPPOPPOQPQPOPPQRQONNOPQOQOOPPQONOOPOPOPRPPQNPPORPNOOQORRRQMPOQPQPQQRPPPROPNPQRPQONOPPPPOPNOPOQPPQNQPPQORPOPQOQPOPOQQRQQOPORPPPPQRQPPPOQPQONPPPQOPPNQQPPPPQNPQRQQOQOQQQOPPNOQPPPPOQPPPOOQPQPQQRPPPOPPPPROOPPPOQSQPQOQQOOPPPPQPOOOPQPPQRPNOQRPQQOQQRQOOOQPPPQOQPPONROPNQOPOOQORMPQQOPPOQPPNPPPPQQONPOPQQPPORROQQOOOPORQRQRPMPPOPRPRQPPPQPNMQPROOQPNOPPQPQQNPPPPORPQPQOQPPQOQPORNPPQPOPPONOOQPNQQPOQOPNPQQPOPPNOQOQOPPPRQPPRPOPPPSNQQQPQOPQOROQOPOOOOOQPQOPQNNPPQRQQPPQQORPOQPNQROQQPPPROQQPQOROQRRPQPRONQORQQPPMQQPOOPPRNPNNPONOOPOQQMPQQOPOOOPPQPONPOOPPQOQPOOQOOPPOOPPPPQRPPPOOPROORQPPRRQPOQONOROOQPOORNQPPPPPPROOQPPPQPOQNRPOOPQOOQPPPQOROPRPOPOOPRRPQOPPPQPOOPOQPNOQOOPROPQNOPQQOOOOQONNQPMQPOPOQRPPPRPSPPRQOQROOQQRRMPPOPPQPOPOPOPONPNPNSSPPOPQOQRPPOOONPORQPOPPPQPQORQOPNNPQQOPPOOORQOPNQPRPOQQPPNPOOPPOQPOQNRQOPOOOOQPOOPQPPPQPONQQQNQPRPQPOPRRPPQPPOOPQQPPPNQQOPPQQPPPRORQPPRQOPOQPQPRPPQRQQPONQPPQQPQSPPPPPPQQOOOQQNPOOSQPQOOQPPPQPNOQRPPPOPQPORQQPSQPPPPOOPPQOPOMQOOPPPPOOQOPQOPPQPPQPQPPPQOPPPPPOOQQPPPPPPQQPPQOOQPPQOPOPPPOOPPQOPOQPORPNPOPOQQQORPOQPQNPOOOPNOQONPPPOPQOPPOPQOQPQPOQROOPOPQPPPPQPOPOQPPOOQPQPPOPQOOPNQPPPPQOQQOPOQQNPQQOPRPPPOPQOOQOPOPOPQQONQOQQQPNQPPPROQQPOPQPPQQQOPNQRPPQQOPRPPPQPQRQOOOPOPQPQOROOPPQPOPOPOPRPONOPOQPOOPOPPRQPPOPPPQPPOPPOROPPQOSQPPQPQQOPPOQQOPOPOPQPQROOPOOPPPQPOPQPQQPQROPQPROQPNPQPORPOQQPPQOQQSQPOPPPRQPOPOOPOPPPOOQPQPPOPPOPPPOOPNQOQRPQOPRPQPOQPPPPOPPPNPQPPQQQPPQPOPPOQQQPROQPOOORQPQOOQPPOOPQPPQOQQNPQQPPPONRPRPPPPOQPOPOQPOQPPPQOPNOQPPROOQPOPPPPPQPPPPOOQOQOOPPPQQQOOPPQPNQPOPOPQNQPRPOPQPOPPRPOQOOQQOQPPOQQQPOQRQOOQQPOQQQONPOPOOPPPPPOQRPQOQPQPOQPOOPOQOOQPPRQOQQQOQPQQOPOPQPPRPNPPPOOOPPQPPOOPPQPQOPQNOPPPRNPOROQOPPPPQPRPOPOPQQPOOOPOPRQPPPPPNNOPPQQPQORPNPQPPPQPPPPOPPPQQPPQPPPPQQQROPPQQPPPQQQPQPQQQPPPOOOPQQPNQQPNQQNQPPPOQQOOPPQOPQNNPPPPROOPOOPMOPPQPQPPPOPPNQOPPNROQOPQRPOPOOQPOOOPPOQOPPPORPNPNPOPNOQQPOPNQOOOQOQQPOOPRPPOPOPPOQPPPPQQPOPPOPPOPOOOQPOPOPPPQPQPOORPQPNOQRQOPPNPQPNPPQQPOPPOQRQQOQRPPQNPPQQOQQPPPPQPPNPPPQQQOQQPRPPPMPOPROOQOPRPPPPPPPQRORPNQRQOPQQQONOROOPOPNPRPORPPPPQPQNOPPPPQPOOMPPQOOQQQPOOOQOPPPQPQQPPRNPPQQPPPPPOPQQQPOPQQONROPOOOPPQNOQQROPOOQPOOOOOQPQOOPQOOPNPPQQPQPNPPPQPQPRPQPPQPQOOOOORPOPONPOPQOOQPOQONQRROOPOQQQPOORQOPOQPPPQOORPPOOOPPPRQPOQPPPONPQQOOOQOPQPQPPOPRORQPPNPPOQQQOPOQQOPQQPPRPPOPPPOPPPROOQOQOQOQPQPOQPRQPPPQPPPQPNPOOPPOQPPOPPOOQROQQOOPQPPONOPQQQQPQPQNPQOORQNPNOQQPOPOQPPOPPQPQQPPPOQPPQQOQPOOPROPPQQOONNPNOOPQNQQQPOOOOPRPPRPQQONQQQNQQPPPPPOPQOPQPORQPPQPQPQOPOQQQPOPOOPPPPOOPQOOQPOPRQPPOOQPOPPPRQOOROPORORPPPOPQQRSOOPOOPORRQOPNOORPPQPPQQPOOPNPPOPOPOOQOPNQQOPRQRQPPPOPRPPPNPPPPPNPQOQQQNQPPQQPQQPPPPQNPOQQQQQPOOQQPPOPQPQOQORRPQNNQPQPNPNPOPOOOPQPPOPPQQQQPQOPQOPOOPPPPRONQQPQQOPOQOPQPOQPOOQPPPPQRPPPPOPOPPQOQPPPPQQPPPPPOOPQQQQPPQOROPPOOPNQQPPQOOPQOPPPQPPQQOPOQRPQQOQPOOQPPPPQPPQNPPPPOOOQPQQOORROQPMPPQRQPPPPOPPPOOPQOQNPOQRPQPPRPQPPQQPQOOPNQRPPOPPRQNPQPPQQOQQPPOOPOROQPORQQNOPOOPPQPPOPOPNOPQPQRQOQQQPQNSOPPPOQONQQPPROPPORPQPPPOOPOPPPOPQPOPNPNQQPPQPPPOPQNQRNQOQQPOPPOOPPQQPPRQQRQROORSOOPQQPOROQOPQOPNOQQPRQQNORQPPQOQQPQQORPPPPPOQPPQPQQPOPRQQOPOOOOQQQQPPPPPMPOPPNQOPPPPQNQPPPQORQQOPPOONPRPQPQPPQPPRPOPQPOPOOQOOPPPOQOQQPQQPOPPPQPQQOQPQPQPRNOPOPPOOPPQRMOQPRQPQOONOQQPRQONPPOQOQOPPQOQPQPQOPQOONPOROPPOOOPOQOPPPQNPPOQOPQOORPOPPRPQPPOROPPQOPORPONQOPPONOPOOORONOOQOQPPPPQQOPPPNPNQPOQNPPPROOOOPOOQPOPPPQPPPQPOPOPPQQQQQNQOSOPOOPOQOQPPPOPOPPOPNQPPPQPNPPMPPQQPQRPOROPOPPPPPQPQPQNOPQQOQRPPQPQPPNOOPNQPQPRPPPPQPQPQPPPPPRRPQPPPOQPQPQQPPOPQPNONQPOPPPPPPPOPPRQPOPOQPQOQOQPPPQQPRPQPOPQPQPPOPPPOQPPOPPONQPPPPPPPPNQOOQQPQQQROQRPQPPPQQORNOQQPPQPOOQPQOORQPOPQNNQPRNQOQPQOPQPQQRPPPPOPQOPQQOPQQPPPPPQOOOPOPOQPOROPPPPPPORQPOPQPOOOOOPPPQPPPPQRQQMPOPOOQPPQNQORPPPOQPPOOOPPOQRQPONOQPOPRPNPQQOPQPQOQNQQOPPPRQPPPNOPRPPPOOOPPPPOPONRQPPORNQPQPQPQPPOPPQRQPPOPPPNOROOOOOPPORQQPNQNOOPOQPQPPQPROQQPQPQNOPPPNQOQOOOQQPPOQOQPQNOOQOPPNQPPPNQQRPQOOPQOPOQROOPQPNRQOPPPPOPPPQPQPOPQRQOOQQPPQOPOPROPPONQPQPQQRPPOROQOPNPONPOQPPOQPQOPPPQPPQQPPOOPQORNRNOOPONOPNQQPPRQPQQPQOQQOOPPPNPQOROROOQPQPOOPOQPOOOQPOOPOQOQRPRNPQQRRPPPPQQPOMOQMPROPPQPPNPQPPPRNNQPPPNPPQPPSOQPOQPPPQPOOPRRNNOPQNQPQQQPRQRQPOPNOQOQSOQPQOPOPPOOPPPQQOOQQPOQOQQPRRPPQPOOQQOQOPPPOPPQRQPQOPRQOPOOPPONOQQNPQNPPPQQPQOPPQQPPQOOOQQOQONQOPQQQPPONOPPQNPPQOPQRQPQRPOOPOQOPNPPQPRPOROORQOOQPPPPQPOQNPQPPONPPROOONOOOPPQPROPPOPPPQPOOOPRPPPQQPQROOPPRQQOOPPPPQNQPPPPPQQQPRNPQPQPPPPROQNPNPPQPOOQPQOOOPNQOOQPOPOPPPQOQOPPQPPOOOOOOOQPQPPQQOOQPPQPNOQOQOPQPQQOOROOQPPPPRPQPOOPPPQQQPONPQPQQQPROQPPQPPPPPORQOQOPPQQPPOORPNPOPOQQQQPPQPROQPNQPPOPPROOPPONOOPOOQOPPPQPQQOOQQOQQQOOPOPNQQQPPPPOQQPQPOOSPNPOPQQPPNMPQOOPNPPQONPQRQNRPPPOQQQQQQPQPOOORPOQPOPONQOQPQRPPQPOQPNQORQRQPPQRQPPQRPPPOOPPRQRPPQOOQOOOQOQOOPPOPOONPOSPPQONOQROPQQOOPOPOQNQPORQOOPOPQQQOPPRPOQQPPQOPPPORNOOPQQOOPPQOOPOPOPQOOQQOOQROQPROPPPOPPQPPOQPOPORNOQQQPPPQNQPOOQRPQPOPOOQQPPNPQOPPPQQPRNPPPOOPQQPPPQONPQPQOQPPPOQOPQPPPQOPQNPOOPQRQNQPQPQPQQOROPQQORPOPOPPPOOOPQPQQQRNOOPQPQPQPPQQOOORPPQOOQQQRPNOQOOPPOQQQOPQNOQQPNQPOQQOPQOQOOPQQPOOQPPQOPOONPORPOROROQOOROQPORNOQPPPPOOPRRPPPPQQOPQPRRRONQPPPOQRPOQQPQOQQQQORPOORQPQRPNQQOPQPQQQPNPPOROQQPOPRRNQOPSPPPOPQRPPPQQOOOQPNQPQOPONQPOOONQPQNOQOPPPQPRQOORPQPNPORPPOQPNRPPRNNMOPPRQQPPPOQOOPPOQRQOOPPMQQQPQONSNONROOPQPQQPOPNOPQPQROPQOQQPOPQPOPPOQPPPRPQPPOPRQPQQNNROQNPSQQOQPQPOQQRQONPOPPPOMPRPRQQOOQPOQPQQPQOPPPPQQQQNOPOPOQNPQQORPRQPPOOORQOOPPQQPQPOOPNNQNQOOORQPPQPPOQOPOPOPQOPRQOOPQPQPOPPPPOOPOQPNQPPOQONQOQQQNQOPOOQOQPPPPPQORQQROPPOQOPQOQPRPPPOPONPPOQOQQPQPRPOONPQQQOQPPPPQPPQQROQQQORRQNONORQPOPQRPPPNPOPQOOOQPPPNPORPOPPOQQQPNPPROOQPQOPQNQPOPQPQRORPORPOPPNPPQPOPPPQOQQOOPNQPPOQOOQNNQNPPOPPQPQQOPPQOOPPPQROSQPQOPPORQOOPPOQPQPQPPPONQQOOOPROPPPOPPPQPNPQOPQPROPOPQPPRQOPNPOOQQOMOOOPPPPPPOOQPNOQOOROORPPQOQPOOOOQQRQPOOPQPQOPPOPPOQNPPQOQPPPQPPQQQQQOOQOORPNPQPORQOPQPQOPNSPPOQQOQPPOQOQOOQPPQOPOPNQPNQPONRQQNPORPSNQROQPOOPQRPQQQQRQPPPQOQRQPQOOPORQOPPNRQQPOPQOQORPPPQPOPOPROPOQPPQQPPOPPOQOOPOPQPQRQPPQOPPQQROPPPOQOQOPPOQPPRQQOROPPPOOOPQPQOOONQPOPPOPPOOOPPQPNNPPQOQNPPOOOPPPOPOPPPQPOOOPPPOQOQMPSPPNPQPQPQPQOPROOQOQRPPPPQROPPORNOPPQPMRNQPPQOPROOPQPPRQPPPOOPNPRQQPPPRPOQQPQPQQPOPPOPOONPSPPQOOPQOQONRNRPOQPQOOPPOOORPORRPNQOOPPOPORQNOMPPPOPPPNOPNPOQPRQOQQOOOQPOOOPOOQOPMPORPQQQPPNONOPNQPPQPOPQOPOOPPQPNQPNOQRQQPQQPOOOPOOPQQOQPQQQOOOOPPPQOQOPPQOPQOROOPOPNOPNOPPQNOONPQPPQRQ