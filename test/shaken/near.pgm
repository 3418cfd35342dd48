P5
192 128
255
PQRJHCHKHJQNVKBH^kcQFR`\^_ZTHFDGJPOS\\ZRPJHHFCEJOTYYURMMNONMPPRTTVTUQPPJJIHJIJJJJKHJIJLNQUUVXZ[YXXUVSUTRTSRSPQSOPNPMOMNONPNNPMMOMJLKKKJLMPONQRSTRSTSTURRNPQQOONPOOORQQRURTUWRWTUVTUSTSURSRRQOQPNQPMKECFJNOIJRXLG]f`^OU_`b^\VIKHJNRSW]]WTLGHGCCDKOUXURPNMNNPOQRSTVUWTQPNKJIJIHLIJKLJGGJLPPRUV[YZYWWXUTRRRSQRQQRQPONMOLPOQMOMONMONNMLJLLLKLONPQPQTTTTSTRROQQQPOPOONQOPORQSQSRUTRUTUTTSRSQQRQQRQMONSPPMEBFFCEA?LS\\Z^WVY]X]`X[WOONOORVYZZWQJHFEDEHKRUWSQNKLPPSSTUTXXWVUTPMLKJIIJJIKKJIIILJMPSUWYVYYWUWTTQQQQRRQOQNOPMMNMMOLOPNPPPPMMLLNMLMLNPQNPSRQTURURQQQRQPPNNPMPPQQPQQRSSQTTSTUTSTSTRQSQRQPPNOMTRQOFDHDCECANMTT_aXV__^Z\YXXONPQRVXZ\XTONJJIIJLPVTUSNLMMORRWXYYYYWVTSRRMLJJIKLKKJKJHILMNQRTVVWXYXWUUSSSRRPRQOOOOMLLMLNLNOOOOPONNMNONMMNNPOOQSRRSTRRTRSRRNPOONOPNONOPPPQSTTRTRTRTRSSRTRQRPPPOOPMPUQROKNQMKIKLDB?LUWP\bfc`YY_VIJNSZ]]ZXVTRQPNOQNNTXYWPONLPOUTW[]ZYZYVUUSPOLKMKKLKMKILMKLMNPSTVVVXXVWTVUSPSQOQOMNMOKJKMJKKLOONNPMPPNMNONMROPQPRPRSQSRSQRQQOQPOOQONOPOMRQPQQQQTRSRRRSTTTSSRQROOPOOONTSPRNPOQOKLOHG>G][R[cb[^TU`WMGKP[a^XVVWVVSSSQRSVVYVTNLMPRWUZ\[]\ZXXVVTSOMMLMLKLKMMIKKLMPPQRTVXYYVVVTTRSQQPQONNOMLJMIKJKLMMONNPNOOOPMNOOPQPQSPSRSRSRRRQPQPOOOOOOOOOMQOOPQPSSTSRRQQPRRQSROOPQPOPOOTSQQRQKIEGPRJJSXbfZ`lj]\MLZXQJHN[_[XXWYYXUUQOQRUVVTSOMNQRUVZ\[\YYWUVUTROPMNONNLLPNNKMMONQSSVWWWYYWVUUSROQOOPNLNKLLJJJKKMKOONOOOPOQPOOQPQPRSTSSRRRTQQSSPPNONNONNOOONOOOOQQPRQORQRRQQRRRQPNQOPOQOPTURPOMGGDEUTQLUMa\RT_c[WNNVZSPNS^aa]XWWTTSPPNNLPQRPPLLNPRSTWYXYWWSTUVSRSROPOPPOONNLOLNNORTUUVXXXXWVTSRQOOQNOLNLLKLKHKJJKJMLOPMQPPPPRQRQPRSSPSQQRQRRPQQPONNOLNONOPNONPPQRRRQSQRQQQQRPPPPPSPPQPPPNWYUQMHGIFEKLTQF?;=AEEBACRVWVTTUYceeaZURPPMONLJKJLNLKIHLMORTTUSTUTSTSVRRSRRQOQQPPNPOMNNOPSTUWXXYYXYWWUUTRQNPOMOKKJLKJIJLLMLNLOOOOPQORRRRQTQSSRQSTSTQSPPPPPNNMKNLNOMNPOQPOPQPRRSRORRPQPPQQPPNPNPNOUUVSJGKPKKMHOMIJCA9=A@>EY_VVQSX[^dgbWPOLIFKMJKIIHHIHGGHJLNOPRPQPPQRQTUUTRRSSQQQQOPPOPOPQSTWWZZY[YXXWVURSPQNONNMLKJJKIKJJLKMKOOQNQRRSRPRRRSTSTUSRQQQROQPNNOPONMMMNPOPOORPQPPRRRPSOQQROQOPORPROOQNUVUSKIQUJDFBLLGHCFCD68=BYa\YORXZZ^^\QNKJFGIKKJIHFEGFEDDFIMOONMMLMORSTUVUUTSTRSQQPOPPQPQQUVVXWY[XZZZVWTTRRPNNQOMOLMKIJLKKJNNLNPPQQPQSQRTTQSTURRRTOSRSPSPPONNOOONMOMNNMPPPPRQSRQSOQPPPRPPOPPOPNPOORUWSIHMTME>=JHBCD;IH9;:FSWWWUTXXVZ[XOKIGFDHKLLHGFGFHFDDGIOMMNMLKNNRSUVWTTVUURSQRQSQRRPSUTVYVYY[ZYYWZXUTRSQQRQNMKLLIKJLIJLLLMMNNRRQSTUTSTTSTTUSTQRSQRRRQPPOONNMONPNPOPOQPOPQRRQPQRQQONRRPPNNPONPPPSUPJFGLLK==NISUC>IQLSGMRSMPV\USQSXUNJIFA@DIIIGEEEGHCFGFLONMKJJLNNPUUVXWXUUTUSTSPQPRPSRTTVXYZ\[[ZZXYUVVSUTSQONONLKLKLKKLJNKKNPOQOQTRSTVTSTTSSSTRSSORQPOQPONOOONNONOOOPRQQRQQQQQQQONPPQQOOPOPPNONPQRRPJGHFFEEHIVS?GKNVUNOQSIJYZSNOPTRNLGFB@ADHGEEDFIGFFGJMMPOKJKKMQTTVWXXWWTSSQQSPPSQRRQSRSWYYZ\[Z[[YWUVUVRQPQOONNMLMKKLJHIMLNMQQQSSTTUTTTUTRSQSQSSQRPPQRONNOPNLONNOQQRPOPPQQRQRQQOPPPPNOPOOPPPOOXVUSQMKMEJOHQWVR@?JKGHSVTTOWZ\TQRPQPNNLGC>BDEFECDGIJJJJLOOOMMIKLRRTTUXYWVTSRRPOQPQPSSTRSVUWWYYZY\][ZYWTWUTTRQOLNPLNKKKHLJKNNMOOPRRUSTUVUUUUTSRSSTRRRRQRONOPMONNLONORQRQPRRRRRQRRQQRRPQONNOQNOOOPXURUVQOKENNK]Y[L<DBCFCQVQURWXXQRURPKNNLHDCDFFHDDFIKOMLMONMMLIHILMRTVVXWUVRPQPOPOOPRRQSTSTUVXWY[Z]\ZYWVVUTTTTQPPPNMNKLJKKLKMKLMQPQSRRTTSUUTUSRQSSQSRSOQOPQQPPONNPOPPRQQPRSORRSQQPRQNPPOOQPPOPOPPROOPU^bZSQXS\ngjcIDUVMKPPHGCCNTMLPMJMMMLFEEHIKJFHILOQRPQOKMLHIGILPRUUWWVUSQNOMOMNOOQPQRRSSTVXWX[Z[ZX[XUVUTTSSRQPPNONLNLMKJJKNOOPRRRSTUTSTUTUSRPSQRRQQQOOPQPNPOQPPRPROPQRQRRRRPQQQQPOQQOOQPQNNPOQPKLNV_`]YZYXdmfjkHFWTURQRD@>>MRNJKIHIKKJIHFHLOMLLLNPSTQQNKJIFFFILOQUUWUVSOONMJMLMNOOPQPRSSSTUXWYZXZXZYWXUSTRRRRRPONPMMMLKLLMKNNOPQRSSUSUTSTRSRRQRRSQPPOPNPOORQPORPRPQQPRQSQSQQQQORQPPNPQPPPNPOPNQNLOQV]bagafeipgeEEELRRNNGFA@JNNLHGGIFKIKGGHLQNOOOPQRRSPMIIFDEFILNQTWUWQQMMJKINJLMOONPRRQSRSWUXYXYZZ[WWWVTUTRQQPQONOMOMMKKLLMMNNQQSUSTSRTSSSSPQSRQPQPPPQPOPNPPOQQSQPQRRORQQQQPPPQQPORRPOPPPOPPPOPUPONMV[dfc_amkgdHE?CWXRNFKGDJILKCEHJKJMJIHHJKNOOMOOQNOLKIFCCFEIMORUVTTQOJJJKIJJJMKMMPPNQQRSVWWWXZYXXVXVUTSRRQROPQPOMOMKNKMKLPOOPRQSRTRSSQPRQRPOPROQQPPOOPPSRPRPQPQPRRPRRQPRRQQQQQRPPQOQQPPPPOQPP\XWTKHNPMLRWfhe\WKGGMSJHLLIFFFHDDGKNPQQNIIGHJJKLKKMKKIIHGEEFFFINQQTUURQMJHHHJIIJJMMLNMOORSTTWVXXYXXWXVVSTSRQSPPNOONNOOJKLLMLNOOORPRSSRTQPPRONNQPNPPPPOPPOPPQOORPNRPRSSQRQQRQPRQPRQOPOPPNNPOOONNO`^^YLIKJINMTljfaYQGHHJIKKFJGFB@CDFMQVWUNJHIHFJJIIIJJGIJGGFDFDFIKNQUUTSPLJHIHFFHHKLLKLKMNPRSTVWYYWZXWVTWTQTSRQQQRPOPNNMOLKLNMNMPOQROSRQOQQPPNQQNNNPOQQOPONOOQQPQQSQORRRRRSRRRQPPQRQOPMQONQORPONMO^^^[OIJFKNJRam]\K@HBCCNP@>GLHA7:?DIOY[YRMKGEEEGEFFIIJIJHIJGGEFGLNPSTTQNMLIGGFGHJJLJJLLLOORRVTUXVWWUVTVTTRQUQQRPOQQPNQNNMMOMLNOOOPQQQRPQOOONOPMONNNNOPOPQPPPRQQRPPPRSTRSQRRQTQQQOQPQPQQOQOOPOQOOQ^\[WKFAGLTQQ\e^`JGJAEDUR=@MPKB;<@FJRX\YTMKIEFDFHGJIKLNLLMMIGEDFIORSTTRSOLIGEGGGHKJLIJLMMPOUTVTWVWWWTTSSTTRRSRQORPPNNNPNPMMNPNLMMOORPPPOPNOQONNPMONOMOPNNOQPQQOPQSRPSRRRQRQQORPPPQPRPOPOPPOONROOPXVSQJDBIX\WLGPXVPBKI>EQKBDIQNMKIKNQUZ\YTQNNJEEEGIKPQQRQPKLJGFGFJNQTUTTSNLLGFEGHHKILLMKLNPRTVVXVVUTTTRRSQRSSQQRRRQQPOOPNNQLMONMLMOOOQNPNONOMMOMMMNONNOQONPQQPQQPQRRQPRPRRRQPPQQPPQRPPRRQPOPRPQPOORQPOJDCDW\WNJITKKMMF9AIDCFMQTQNNNPRVWZVTTQRLGDEILPSUUUTPPLLIIEGJLRTTVVSPMJEGFGIJLLLMKJMMOQSUWWWVVWUTRSSTRSSPRRRRQRPPOOOONNONLNNPNPOMPONPNNONLMMOMMMLNNNOOOROQPPOSRQRPPPRQQRRROQQOPOOOPQOQOOOOPONNSROFGFJRRWTHJEFHEFA>D<?AFQUTRMOOQRWXVSSTSSMHECGMQWWXZVUQNKIIGKNQRSTWWTPKIHEEFGIJKMMLLLNOQSTUVWWVURSSQRSRPPPSQQSQSQQROOQONNLLNPMNMOMOONLLLLKMNKLLLMNNLNPNNPNPPPRQOQQSQOOPQQSQOPQOQOQPPQPQMPPQNNNKQSPMPQSPPY\LKFJJMFFIE<<CCOPSPLNMMRTUROORUSOHEBFJNRWXZYVPOKJJJKOPRTWUVSQNIFEDGGJILMMLLNNQPSVWVVUTTRQOPOQQQPSRRQRRSRQRQOPONNNOLOMOONNNMNONMNNKLLMLLMMLNNNNNPQQQRRQQQQPQRRQPPPPPPPROQMQPMONOOOPOMPHMSVY]][[UXVNQJL@CJPON?:89FOPMIKPOQRNMNOVYWSJGDEHKOSYXYVROMIKKLPSSUWWWRPLIFFHDIJJKNOJLMNOSUUWWUTTRQOPPPQRRSQRSRRRQRPQQPPQPQQNNMLPOLMPNNMNLMNMLMKKMJLMMNMPQPORPRQQQRQRQPPOQPQQNPOQPOOPMPNNONOPMNNGKNV^ba[WWVWTVOJFANKLG><;9AHPJGIMOOQLKKRYXXUNHFEFIMOWYZVUPNMLMNRSSWVUTSOJHGEFFFKLMNPLNNNQSTVUUUTTSQOQPPQRPROQSRSSRQSQRPRQPQNOMOQOONONMMNLKLLKLMNLKLLMMNONOOOPOQPQPPQQQQROPQQQOOPOOOPOMONNMNOONNNNLJKX\[SQT]TFLD@IDDCD@<6:;<@IIEIKLPNJINQUWWRJFGEGHINRVWUQPMMMPQSTTTUTSRPKJEEEHIKLPMPNPPRQTRVVUUTRQRPONOOQQNPSRRRSSTTSRRPSPOOMQNQPONPNMOOMMMKLJLLLMMMNKMNNNNNQPQPOOQQQQRQNPOQQPOPOOONOPPNNOONNMNMSMGJSWWVRV_TEF?AQHDCEH==@A=?GIEFHJKJGKOQTTRLHFEDFFGHOQTSRNPMQQRUTUVUQRPMKIGGGFILMOMPPROSSTUVUTUSTPPPMOPMQPQPRRRSTSRRSTQQPQPQOPPNQOOOOPMMMLNMNKMLLKLLMJNNPNNNQPNQPQQRQPSPQQPPQPNNNOPONNQMOMONMMNNROSOMMUXVWXWKLJFMFSJGEGGCKIKJFGGCCCAEKPQQOLIFECFFFEGJIMPOPQRRSUTWUWTSOOMJIGFFIIMLMPQSQSSUTVUUSVSTROMNNOPOQPQRPRSSSRRTRSSTPPQOOPQQQOOPONNNNLMLLKLLMNLLMMNONNMONPORQQPPNQPPQPOOPNOONMONNNPNKMMLNNMRUWSNPWTWZXWDEJQRKIKFCLMEKOPJHMK?==>CHMOPNKHEDFDFCBBEGIJOQRTSSUXVWUSPOMLHHHGGHIKNNORSSSTUUUUWTTTRQQPMONMNOPORQPRTUQUSQRSSSQSSQPQRRQPNPMPNMNNMLLLLLLMLLMMNMONOOPPPPPPQQOPPOQOOPPMQONNNNMNNOMLLMMMSVWTSRQTaaXXHPNPRP?BUQSOHMPNLMTMA97;AHJKLNKKIFDCD@B@BDFHMQQTWVWVWVTRPNMLHHIIIJKMNONQSRWUWUWVVWUUTOQONONOOONOQQPRSSUQSRRTRRRQRRQRQQQQOQOMPNNNMMOMLMNMNKNLPOLPOPQNPOPPQOTOPPNPNOQOONNONMLPLKMMNKMMQSUQTSPOZ[[XQWTOXODBSQILIPTPKKOK@:8<?CFHILMLMIHD@?A@?CAHLPUWVXWWWUSUSOMKJIHHGJJMMOPQTSTUUUWWVXSTTRQONLPNNNQPQRQRSSPSRSRTQSSSTSQSQSQPQRQOPONMPONKLNLKNMNMNOOOOORPROQRRPPQMOOPPPPRMPPOOMNNLLNNLLLLIMLKRPNLPSVXS[HGPFIPNOPONOYTLFGB@=<==>CEHLNNOKGFD?@??ACGMTUWWWVWXXSRPPLHIHFGIJJKMNQPSRTVSWVWWUUUTTSROOPPNOPQQPPQPTSPSUTRTSTRSQPRRQQROQPQQPOOMNMLNNMNONNONOOMNPOPPRQRSQOQPPRONNPMOMMOONOONNOKLNNKGHGGQUQPNRVTTYELMIMMJONNNLXWPIEC@@=::;@DILOKPMJGECA?@ADJPTUVXXWVUVTTRQLIJIGGEGIJLOOPRSUVUTWVVUTTWTSSPPOPQPPQRPRRSTQSSTRSRSRSRSSSRRQSRQPPRQOQQNNNOMOLMOMNNMPPMPPQPPQQRQPOQPQPPRPPOONONONMOLMNLLNKOLJKTZXVOQaaLOOSaZWXRWMLKKSTKLKEB??>;=BEMNOQQQOMHFDCCDJLUVWXXWWUTTTRQPMLHHGGHIGJMNNPQSRSTUVTTVUTRRTTQRPPQQQOOQPOQPQSSSRRRRRSTTRTUSSRSTSSQRSQONOMNPONOMMMOOMOPPOQOQORRSQPRQOQOPPOPONONNMNOMMNMLNKVSPQRVZTQU]_KQU\\[RSXTMNMIKMJHMKGFDA?@EKOTUWUUTRNLKJILORVXYWWWTUTTQQNOMLHHFIGJKKMNNQOQRSSRTSTUVUTUTTSTRQQOOQOPPORRRQSQQTSQSSSQRRSTSSRRQRRRQPPNOPNNOMMNNOOQNPQRPQPQQPORRQQSOPQQQOOPPNONMMMOMMLMML]YVQLINLKLVZHLXUISGQ^UVYNH?ALQNOQNMJGGJOTZ]^\XWTURRQRVXVYXWVWWUVTRQNMMLKIGGIFGILMMOPOPQPSSSSTTUUTTTSSRRROOQOOPPNQQSRPRQSSSTSSSTSRTTRQRTQQQQPOOQMPPPOONPPPPNQPPSQPPPPPQQRQONQRPQPQOOQPNNMNMNNMLMM_]YTFCIIILXVEGORLMBIZTUWMF8?NTOOTSRQLKORZ]bb^^[YVWUVYZ\ZZYWUVUUTRPPNMKJKJHHILHLLJKNNPNPONQPQTUTTVTTUTURSQSPQPOQOORRRQSSTQSSSSSSSSTRSSTQRQPOPNPOOPPMONNPOPPPQQPQPQQQQQRQPRROPQOPNPPQOPONNONOMMNMNb`\SE>BEIPRIAAJVUYNT]TONC=5>SULPUYXVTRQX[a`^]^YZYWXZZ]^\[WXYTVTSQPNLMMJIHIFIJHJLMMMMOPPQOQPRRSUTVTTTTTSSSQONPOPOQPPRQQSSSRTSURSSTTSSRRPQQQRPOQPPMOPOPQPPRQOPPPPQOORRQRQRPOQQOQOPPPPNPQONPMMNMNMMa]ZPD??AGJMMNPWZ_SSPTSRSD>=EQVPQY^]YWUUUZ[[\^][ZZZYZ]\]\\WWUWWUSQPONMMIJJIJIIIKILMNMNOOPPOOQRTVTXSVSUTPQQPOMOPPONPPPRSRRQRRQSTSSSTRSRQRRQQPPPQNORPOPPQQQQPOQPQPRQORQRPPRQQSPPNPQQQPQNOPOOPNNOMNM]\SMGFFFEDSV]VZ_RJQWXXW]OMQSQPMTZ\][ZXWWSUVWX\ZZZYZZ\[]ZWWUSUVUTTQQMLKKIIIGKKMLLLNLNNPOOPOPRRSSTUUVUVVQTQPOMNMMPPOQRQRTRTTRTRSSRSTRTSQQQQPSNQQQRPOQQPOPOQPQPPPPQQQPRQQORQRPQQOOPPQRPQPOQOONNQNMM_YOMMFDDCDVZc\UZNNNYX^]_RKUVKNOUZ\[VWYXURPSTX[ZYXZY]ZZZXWTRSTUURTPOOLMJKLKLJIKLKMMPOPOQQQQQQRTTTUTUSSRSPONNNOOLPPQPPRQRQRSSRSQQTPTQRSSRQQRQPQPQPQRRQROQPOOPSRQQPPTQQQQOSRPQPTNQSPQPPPNPPPOOOONNL_[UTPMDCIOS\fcSY^WPZUZ_ZKHKOMOSUVXWVWXZUSPRTVWWWXUXX[ZYVTQQSVWVTTQQOMLLLKKJLLJMMKOPPRQQTQRPPRTTUSTRRRRRRPNNOMMOMOPPRSRQQRQRRRSQRTSQQRQRRSRQQRPQQRQRQPPPPPPOQPRQPRQPQRQPRRQPRQQRRRQQOPRPQOPPNPORO^WXYWOEESUXSZ]RV\SWZNPWVKNRRSTTVTTVTUVUQONPSUVVUTSUWVWUSSPQRUVXWUSPPKKKJKKJKMLMPOORRRQSSQRRSQQSUUTTQTQQQMLMNMNPNPSQRSQPQRPQSPPSRSRSSTSTRTRSSQRTRRSSTQRPSRQPSRROQQSPQPQPRRQNQQQRQPOPPQRPQNPOOQORNYTZZ[WNNVXZTQNNJQQXSID=HLR]`_[XVRSUTSONNHJLNSUTQQPQTUUTRPPPRWUYVTSPMLJJHIJJLLLNPQRUTTUUTSRUVSSSSRRSSQNOPNNMNMPRQTPQSQSQRSQRSOQQQRRQPTSSRTQQQPSTSRRRSPQQRPOQPRQPPRPQRPPPPRQPRQQPPPSPOPNQQQNOPQQONQRTV\\UT\_ZVNLHFIWQVK@?@LZcid^]VQRSQOLJFDEGJNQRNMLPRTTQPOMPRTVVTSQNMJGJIIKKLJNOQPRUTTUUUUTWTRSRRQRQOROOMOONNNPQQRQRSRSQSPRORPRRPSPPQTSRQTSQRRTRRSSRRQRRQQRQRQQROQRQQOPPROPRQRQOPROROQQOPOOPOQPPNPOOSUSUZ^^TQIITRKTMMHAAAU]aebaaZOONKIJJFCDGHNPOMLLQRUSPNNOORUTTUROMKHHFGHJJKKOPQSVWUVXVUWWUTTRQQRORQOMNNONNMPNOOQRSSRQQQRRPQPQQQRSRSSRQURRRVSSSRRSRSSRTRQPRQQQQRPTRQQRPQOPQRQQPPPQPRPOPQQOQNQPOQOQRVTQQTVVOKKMSZNKRRDGEDV]^]`bbYPLKIJKJHEDEHLLNLJJMPTQPNNOPPUVVQRMKJGFGFGIIJLNQQRVXWWTXUWVSTTRTQOPPPNLNMNOONPQQTQTRTSSSRQQPPQQQQQQQRQQRSTVSSUSSVUUUSTSQRTRQRQPRRQSQQQPPRPPPQRQQPPOQQQQPRQQQPOOORTWZWXRGELOYVRRFFJMKE>;BG^f]YZ^_ZQLKLQSRLFEEFHIKKKJLQPRRQONORSURQQNMGGHEGGIJJLONQTTUUWVXXVWTUVSRPPNONNOLOLNONQPRSTUTTTTSQRPQPQQPQPRRTTUSSTUTSUTTRUUSUTRRSTSSRRRRQRQPTQPQROPPPQRQPORQQPOQPPQQPOPOQXUVYVRHGONZYVUHJNKIB<>FK]f\WUXUVOKJKRVTPJFDEFGKJJKKNPSQPORRRTSTPPMKIIFGIIIJHKKOPSUWUTVWWVSSTSQSOPOMNLNNLONQQRQSTTTUSTSRSPPOQPPRQRQRTTSUVUTUTVUTUTUUTUSSRRRRPRSQQRQRRPPQROPPQQQPPRPPPQRQQOQOPPPOORQNQNMQVXU[XYUMMNEBE@EGK`e`YYWRQRLILQVUQMIGHIHIHJLLNRSRTRRSRTSSSMNMJIHIJHIIJJIMNQRUVVVTUTTSTSOPNNLLKNLNNMPQRQSRUUTUTSTSRRRQRRRSQTRRSSSSUVUTUUUUUTTTVSUTSSRRQRRRQPQSSQROOPOQQQPRPNPRQPPQPQOQPPQRQMNPMGJUXVWUNMSMJJDELGHEK\c^Z[XRPRSONOQSRQKKHILMLNNNSSVUWTUTWUWSRQRPMKKKKIJHHIJKNPPUVTUSRRRRSSOONMMKOJNLOPRQQRTTSUVTTTUTQRRPPQQRORTVURTSUVUUWWVVUVVUUVQQSSRRRQPRPQRRTSROQQOQQQQOPOOQORNOPQPOPQQOOIJNLIJNTMPIG:@==LQWWPUWYQUYY\\WX]^XRMOSSRQNPRQQSQTSTXWVWXWUXUVUSSRQOOOLMMJIGGHJMNQTTTUUURPQOOPOMLMLKLMMPMQRQSRTUUWUSTRSTSRSSSUSRSQSRSURTUWUUVUVWWUVUTTTUQRSQRRSRTQRQQQQRQQRNQQNPPOPPPPPNPROQPPQRJMOQPQSUPUHF>;C>U\`[WT\\SQW[\_\]ab_YSQTSVTVWUVWXWWVXXY[[[\YXWVUURRQPQNOMLJJFIHJKNORRSTTRQQQONMNLMKLMMOLNQQQQVTTSWSTTTRSTRQRQQSSQSSRSSUSUUVVVVUVVUVVSTUSQSRSTTSRPSQRRRQRORPRPQQOOPOQOOOOPQMROOPNPKKLOV\YX\[MIB::=RW[_UU_^QMY]_bc__bb^YUUSXY]\ZZZZXWZYZ\[^\[ZWXVTTRONPQPONLHFFEGHLOPQSUUSRRPRMMNMLNKKLJMNOSQRSTTTUTTTUTSQRSRRTQRRRTSTUTTVWUUWUUVVVUUVTUVSSSTUQQSSPRSSSPQQOSPROOOQOONOONQPOPOONNOMOKJKNUXXXWRLH@<<9[YW_Y^b_VSZ\eec^__a_WRRSY^]]YZ[ZXYY\]\\\\\[YVVVPOONMOMPMKJGEFHHLOPUSSUSQOONNNMMKLMKLLMMOPQSQRSSUTSSSRTTTSRRQSRSSRSSTVTSUTVUUTUVUVVUUSTRVTRRQRQRSSRSPSQPPOPQPPQQQPONNOMNOPOPOOOPOWTWWSSUVNPGFII?BSZ[^\[^\]\\`fg`_]^\ZVNOSY\^]XYYXXZ[[\\\Z]Z\YWWRNNLLLNNMJHHHGIIJLNQRSUSSRPPOOMNMNLLKJMLOMOPRRPRRTTSSTRTQQRSQRSSUTRTUUUVUUTUUUWTWTUUWTUUUSRTRTSQSQRPRQRSQPRPQQQPPPOPPOONPPQMONPOOOZ[[YTPUSNMGKKOBEJW^\RY\WYXZdghc]\YYWSOKRWYZYUTUWYZ[]\][\[\\[YTROLMKLLMLKHHIIEJJMMRPRTRRRPNNNKMLLMJKMNMNOPQPQRRSSUTTSQRRRQRRQSQTSTSUTTTTUVSUUSVUVUUTRVSSSTSSQSSRQQTTQRQPQQQPQPNOPOONROQPPPPPNOLPN[XXWRKQRUVMMGOEJP[[RRVXPMOXbgjf`ZTRRQPOQUXWTRRSTVZZ[[YYZ\[[WWRPQMJKLKKLIHHFHLIMMPQQTSSRPQMMLMLNMMMNLMMOQQPQPRTSSRSSSSQQRSSSSRRSTSRTUTUTUSUUUUVVVUVVTTSRRRQQRSQRSVSRQSRRPORQPPPPOPPNQQNNOOMOQMONOUVRPOMORQSSMOREIRXPPU[UTPQU]bec\WSPQPPPSSRTPOPPRVXYXWXVVXXWWTSRPLNJLKLKJJILJKLMONPQRSPPQQMOONMMOMNMNNOOOQQQSQQSQTUURQSRRSSSSSQSSRSSSSSUSSTUSUVSWUUUUTRSTQSRQSQSRSRTSRRRPRQQPPQPONOOONOQNQOONONPMSOOPNOOQSQQOQOOPQQPOOPQQQOQSWVWUSTPOOQPPSRPQOOORTUTVTSUUVUTUTRQPNMKNLOLJKLMKLLNNQQQRRRRQQOOPMMMPONONONNOOPPPQQRQOSRSPQRRRRQQQSTSPRRTSSRSSSSTUUUTTTSTSTQRSSOQRSQQQRQQQRQPPOQQPQPPNPPPOOOOPPOOMPPPROQPPQPQQPOPPORPQOOOQQQQQPOONQPQOOOQQPORQOPPNOOPQRRQQRQSSRURRQQQNMNMNLOLNLLLNNLPOORQRPSRPOOOONMOPNOOPNPOPRNQPQPQRQRQQRQQPSQSPSSPRRTQSSTRRTSTRTSUTTTRRSRTSSQPSPSSQQQSNQQSPOQQPPPQPPPOONONNOPNSPNMQQPRPOOPMOPPOQNPQOPOPQONPQNOPQPQOPPNOQOQOPPPQOPOORPQRQROQRQQQPQNOPOMMNQNNMOONPOPPPQQROQPQNONPPNNNNPNOQOOOQOQPQQRQPQRSRRSPPRQRQQQQSQQRRRRQSTSTRSTSTRTRSSPPRRQQRPQPRQPQRPSRQNQPOPPPPQOOONNOOOPNONNNPPQOPPPOPORPPPNQOQOOOQRQPPQPQNNOPROPPPPPQOOOOPPOPQSNRPROQRQPQOQQPPNOPNPOPONOOPOPPROPQPQPPORNPOOQOOQQPOPOOPQPOQQQPQQOQPPRRQOQPQQQRQRQNOPTRTSSSTQSRTRSQQQRQQQRRRPQRQRRQPQRPQPROOOONOQNPOONOOMOOOQNPPPQQPPRPQQPQQORPORPPOOQOQOQQPPPQQPPQPOOPRQPPOQNQSONPOPPPPRRQQQOPQNQPMPNOPQQOPNOOSPPPPOQPOQOQQOPPQOPNOPPNPPQQSQPRRQQRRSPRSQQQSPQQNSPQPPQSRTSSRSPSRRSRPQQRQRQQPPPQQQRPQRPQOPROPQPOOOPNNNNNPOLNONOPQRPRPMOPOQPPPPOOQQPQPSPQOPOQQPOOPPQQOPOOPOPPPOPORPQQPOOQPQROQPSNQQPQOPPNPPOOPQRPRPPQPOONPPOPPNNQPPNONOPPNPQOQQQPQPOQQPOQPQQOOPSPPPQQPQQQSPQQRRRRRSRRRSQPQPRRQRQNPPOPSQPOORNOPOQOPPPORPONNNQPOOQPOPOPPPPQOQQRPPQOQQOOPSOQPQOOOQPPPQPRPPROOOPPQQOPPPOOQNPPPQQQNPPPOQPOONQPNPQPPOPOQOPPPQQPPPQPPOPOPQOORQNPOPQOONQPPQPPQPQQRRQQPPOQQSQRPQQQQRRSQRPPQQSQPPPRQOQPQPPQRQRPOQOPQPROQQOOOPOPQNPOOOOPMPQQRRPPORNPQPQQPPPPQMOPRPRQQQPPPQPOPQNQRQPPPOONOPQPQOPPNQOOOOQOPOOQQQOPPOMPRPPPOPOPOPQPONPPOOOOPROPNPPPPOOPOPQPPORPPQPPPPOQQQPPQOQQROQPOQQPQQQPQQPQQSQQSOPQPRQQPQQOQQSQQPRQOOOQQRONONOPPOOPONOOOOQPONRNONOPPRQPQQOQOPPPOQNQPQPQOPOPQPOPRPPQQPQPQONQNOQQQOQQQQPPQQOQOPQPROPOOPPNQQPOPPPQPPNOOPPPPQOQOQONNQQOPPNPQQRQPPPPPPQPQQQQOPQPQQRQQQQQPPQQQOPPPPPOPPPQQRQRQQQQPRRPPQOPNPOPOPORPNPOOPOOOOQOOPPPQQPPPPPNOPQPPQPPOQORPOOPPPOORQQQOOQNPORRROPQOONPQPOPOROPPPQOONOPPPQOOPQOPOOPQPORNOPOQONPPPQNPPOOPQQQQPPOPPQQPPOOOOPOQOPOOOPOPQPQOPPPOPPPOROQOPPRORROQPSPOQOOQQPPPPOQQQONONPOQPPPOOQPOPPQNONPOQQOPPPPRPPOPPQPNPOQPPNOPQOPQPPOPQNNPRPQOPOPQONSOOQPQPOPOQPPPQPOPPPOQNPOOQPPOPOQRRPPPOOPQPNOOPOPSQPMPOROORNQNROPPPQPQPOPPQOOPQQQQORQQPOQPPPPPOPQPQQPPQQPPSOQQQPRPPQPQQRPQPPPPQONPPQOOOQQOOPOQNOOPOPOPPQQNPOOQQQPPQPQPQROOOORPPQPPPPPQPPQQQOQNQONQPQQQPPOQPQPOPQOQOPPONOPMSONPQPPQOPPPQPNPPQQOOOPPPPPOQQPQOOQPOPQPRPRPQNPQPRPQOPRNOQOPPOQQOPOPPQQSPPPPOQPPQQPNPQQOONOQPQPQOQPQPPPPPQPPOOROOPRPOPQNNQWXUKA?AAD@H[UOSJHPZc^Y\OPOKPVPUVRWT]WQWFBFKWZVSNVPIRHKG@HGNBEH@LMWZ=?E@JOB8DHNCGHHJ?FEHb`\^QOLRJN;=PRZ_MR[abfYL4<@EPL><LOZbQEIPOSWQ]`QT:C:5OQIL?@QW]U\W\\jdQWZTS[agXXlk^RVTLMSMNALTRU^T^[W_RLYVMSWUJHGDAHB?ZWUYOSQScY[TQMGPXRNVSTZQ[`WXLMMM\VTZTMKNSNHBECIE?=AFILXS<FEGPT@;IJGFFFQKCCGGe^_`ULQKDFA?US^\MOZbc`XS899DIG>DJP]ZPCIJLQRN]\VOA@75LLKNIFLQVX^Zb[giNQ^RNR]gXZkjYW[TMINNAKUSPNXWUVZYYU\`\Y^bIGKMNHMFah]d[bVS_WTSOQLGPGTSOTY[UXS^KM[Y\\RVXPREHBAILGHD=CADIIURBI6;KPOO>=CFJIHCGJMMfdfaTRWWGBB=CGTQY`_`[c`]ED:A=DDCIGKNYSLGKN[SSRNRG=CGHIDIEBMMQMUXehj`NTVMY_edhdh`MRYZFBCGKTCEEIFLOPY]`a]^dcbZFMUMNGLLbeacXaRW`Z]TMOPFJELUTHNXNVY\OMPNWYKVYUQFLFKLLNNO>=BEUVW]LG;@NNQYEDIIFKI@?JJVcbc`STNMHGFGNLXN[Zc_^]g`?=:G><JHGHONVPM@LQTTNWSYFCCGEGCJ@>OLORZWddgbTPWS`g`cecjhWNWVEFGEJUFJDKDMYQR[\bVVORV]_bicDF@DVVRQT^UWKHQNVT\`QKWZEC;@LPQQHEBAYUSLGFVX>A@AKVOTHG?@[c`\MPOUNN[h`XPVc^^STXUYA;?ENMCER`PUTLQKNLKJ]cgcCCHGBBKKSPWYVWZR[\QVd^\_BCNRQRWMFNUY^W[V]X_[ZXULIQLKa]\_QPRPGBFGW`VMQVYZ[YJPSXWUJRX]_]eeIHJFUYOSU\USDGU[aVYaQIU_NA:AORKMJ?<C\[NTJF[Y65>HTPOP<?:D^cW[LJTOMP_b_[ZQaZ^^TTQPC@:@MSMP__X\RPNHTOJM`a[^HGOJD=BJSV[\YWXR\\UW[^bZ<COQSW\SIQTX[Z^ZZ`ZWYWUILILL^WURNFQUOEMM_^XS]WPRbXKMKNUSKMVV\Y_]EFOEMHQYPMVTKIZahkcdQHVVKMH?RWLSKGUV[VWZZ[\X47;GFGGG8;GQb_ZPFGSO^]YZPV[ZTVQN[WSSAD9CSTX\_`VXRONKXQRU^_SLPFAFA87<YY]NKKQOLTQU^^SOGEELJW]\MDUXfaa_T\MRQNJQQSRVc_Y\[PTRICHKUVVQX^PUfaQTTQTNTRTLYVX]MJGDF@OSIJYXQR]_ej^cORYVKGHDUTKNEKWQOPXU^Xa^71?AGCIF<<LIYXTZICMSW]YZNTPX[VOKa^[[@DAITSWW]^\XVVMMTTTZY^VKJG@G<;FFV]]WXUJGRTOW\_VNOIILPUaUGDSR]\]\TVLSTUPUXYXZcX]_YNMLD=IIOPTRW[US]_LSYVVS`jaXQITIA:;B1,4AT]_ecccbTUMS]bYXUTPTKI8<UX_^NDIE]WKJ64DEIGPRJDMI[Z]`@7?EOKNHQSMMW\WWNKUYYUWYVSEJ^dYOT\XfpijlghkaPWRTTRWUQQLSWXHDEERNEEVUOMUXPQQJMJRIROXS\TQLVSTY``[[RVONNSLRNANT^a\XQOSWZRUTdb_bcha^QMTN><F?0-::X]^ege]\QTFP^\VUSRNLJC><PX\cGFGE[YMO;=KKMQKOLEIRV_e[@=D@LEA?LZTW^d]]QRR[a[W^QSBE^\TR[\\]flgmigkeRSOHQMUPIORLVPNMFDMNKJTRKV\ZZUGJKPPOQMRO[[LIV[]\\^YYRMEOKMQRIBGNY]dZWYMWZW\Zc`hf^[^WFCMF>>FE76<>R_faaikh^RNVVZJQNNKELI<CacV\XTQQYQFIFD9AXQGAIKJJXQXRMF:<ORTIXWYace[WV\[Y]_W^QLEKMMOMWZU]bgd`\U^iPVHMICKMJJWTYRUTCFMHOQUVMFOSTSLLZ]YRLOOP^_YRZ[XZU[c]_TAGHGLKMO@BPV_ZSTLMSVQJSVjcX]XQD@KF8=GL6;2;RZ`bgkmiX]PUXTMUTOLIKJBC\c]QQXWSYMEAIE?BSYHCIHJT\XVSPNBHPPUW^\bcb_ZOTZX\dXTRVVIIOMHKJMSW_`[`ZS\`QNOLMOSOQTXZSUWUGFHP\]SM?<FNOJGGLQORJONV\_QUYWV_Y[e_XVCJKKIMQPDEOUV_TSFGNUPSZYi^\[_XMHBIRQRYVTFI\ZSPSTUQXZWVWWJQQOQUSQMMQUZRPQPMJGDEHEKRRMKUPHHDOUTNEJIKQUMM[\[XYZSIEGOQ]SZWQVGGLIJMSPLIRKNFA<CDROTX^aZXSURQJPYQHOXV^c[O@2ABGB@B@;F>GHA>LMDQ`[gfYVTT]ZNNIMYMMUX[QRYcNEIICHNR]V_aZ]V]IA>FTOXX]ZLMZ[XSOOIPYcQQ[ZNISUNURVVPTTZ^QKQPCEJCLPOMUSSVLHFAU\[[LNCENVSSWUSVS[PKEMJLVWZZMICAHFJVOXJDGK?HB>BBPQUNY^a]KMRLLNTYUSMNX^UK>8AANK;>A<DCHL=@ILGHYYZ^RRDM^\YZTPYOOWV^WSXZHFIAECQTY]^ZWRJRGCAKXXZXUPUVNLPQG@CJ]]`^MPNONHKIFNIEQUZWE=NG?E?AZWGJRTIMLDEIY__\USKNNSTSNMDKSWYUONJEINRW@<GINQ[[KIMNFD<D>8BG_caUb[PTGNMQSOMU]]TZ\[WL8;@KND?AGCD?F@>LKSRY]]_WZQLHWRW]\RNLWYVTUUPO??BJUMQR_gdeMTUK?CIBPVRRQRJNIGVRG?LJfa[SHJOJIFTJDIGNLT[O;<KHGC@FZSEJHTROBCJG^b[SUXIOEHKUNRCFSQ[YTOKKDHNTAFMNMPWNHPXODCAA:4FGdc`^Z]PWKOMGRUXV`YRZfcTN20<BCMD?CAG@DHCIHK[^\WXZZPGLUQQOWWQIVUTHYUJLFMFOZWLOXadeDQ`WPWICGMHPLMSSNJQYXQKO^[[RRQONMEQPUXSTA?PICFEIEPOK`aVYLRV^NU`[]^QVQGIQNQQNFA8>DFJUXUJNIDMUSKRYMNPLKNLCGF:;85B>NY\Y^\aaSWOKRZXQPSPJ]]RNCCEIDN[\YXXM@?IQ]^c^RMU^KFIHUXLTZTY[IMKCRZPYid]]d_ZU`]_ZHNaa[ZGFMJGRPLQVQIMXa^Q[U^YP][QPLISWTZUP>GSOFDEIMGNH\^_XTJVV]T\\XY[XRNRNQNUMEB7@LQOMRUUNOMY[POSRGELMFB>?HJ:99@>>TSab`\[ZQWQX\VPQXVRS]\JI?>EJMJWZW^^W@?GQ^^ceMMY\FGPMVQLLOZYWEJFIXRR\ih^ckdVRfehbLWTNFJILLEAAD@HNXNNGRTU_ZVZY]QS[MGOTIOXULLKKFGB?BCFDXZ\VbZUM[XPT`cW[]_XZTTGEKFKNYRUYV\h[RTKNTWd^CHUROROGMD@B?A<GTQ[deaRWJJHNTL]XNQRS`[SJ>=5<QVQRNVVOLM@?NT`\Y^VRLKECJGFLTY[XDHIKZbVVb]Y[h_f]ZW`YOPPQQOKHLM@JDALGSQGIKO[ZYU\]VYTWOLOWQORUILGJEIEHOLIK_aVWXXTNNPQYcd[X`]Z[SNEBHDIJY[UX_`hhYTKQ_aeWPIRTPPSJBGELC==?UP\fc[NLJLOEPW\^QNXR\^WP?99BUPMOIMWWLE?@NU[YSVSJHAFFGNJLPVYNFFJOUYSOY_UW`]^a_W_b^\VT\T\^UXCHFCA7HOQPQPIRRIUQGKOY^]\hcXMUBEO\[RWYcc^]X[]WEADC9AKSacXLUSUPQNPOPSHLTVRS[WbgPPKHQIWaTSLFVTXT:@MNHGTRY_YaXXNMNXNJ[]^aRKHEEOPSTOLOQKPUHNMMLOMQLVZQKPGFIGWQLP]XHG@B]WOUBHC=[]RNXZT[di`][^XRXQ\Y\[NJ?GA5DH\SWZQSRKMSMJQT``fi^aXRGEV]^_e[fdZZQ\\YD:@D8:MP_YPMSWYSQTUOOWMOMNLRT[_bYQMINQY\LMGHXX_V;DIGHSQX[YX[\UELLRYSV\[dQPIHDDKIKQFOGISXKQQLMHPONZ]\UUBEQKXZNUc]LMADW^VZD<5;RTZPNQY_ik_ZT[QOHK`ZLJNPHB?@QNLS]]^^PMDLNQLHYZ\_^[VRSRUTWXjnjkigSPZ\JCJPB:KLWNRRa_[RRP\VBIOUJSYY`]\Wa^_SVSSQVMMFNLOTJKLLWYKFX^MOORFIRV]]OQ\\POABHFECFISNKJWYXYUMFBSQWYZ[VNCBRPXZNXNSZSNT\c__M?@;RUWQ`c^ZkhjaRVQWHI^ZENMTGEA?TPRL\`b`UGKCKOGQW_`c][TOVPRNX_faabkdTWWWLMKL=:FMUTSRT[YQSN]YDOYTIMUYde^WaYbYQPRMPPLORFRTJFAARNMCV`SITYQKSTVWVXd[QNEJJBFHDENKEDSYWNVUIBSLUX[YQF?HKORURTSPYZGNT^faKD@C]ZRVbcaZefh`FKJND>ERPZLE<9?K\da\VO\dXMXRVTSXUQ^YVYOSXVXRMLVONP`gRQ\T=<ABACEFQUcXBL<@L[_ZYVVST`]TVSQU`Y\`URWRbaa^NBJH;;@?CAEEKJLOUUNRPJUQ\XTOEKJMKODLZSMPYYKORJNJ><8?HMVRVUOESU\Y\XOTV\SYMQNOPDFOB57DPUUOPU]YFBJIFBIQYWLK<5BD]ffdTOW`ZNY]VM[VPXYZRUNO\WXMKLLLOQaZQKRT<:E@?AAHVPWUGD;BW[\ZV[QTX`ZQOHOTZ]ZaVTZS^_WQCAMIC88>??EHOHEOYOHSPIVSZXPTKKJKIQDCVYRO[XJNRHHK=77CMLWUSYLJ^f_ZYWQJSWWTQJBGDEHPB63AMRQHIU^aMNIEQPOIJFYTB@BCT_echgc^RSZaRHXS[_[]WYOTUP[WHM]WOTZW\]`U@H=6;HGOUNPQGHKL[aeaU^[YWTQTQPXY\fb\UPKIagMPKIPMGF=C668AQNCHHPORTNY\`ZbbMHKSFF@:ADBCX_KHZ[QP488<NWMESUOKaa]_SNKELI[\YSOKEGLRLJGAOSFJ_bYRLOIQWMGIKIUR>A?BTZb[`gYSUR_[QNUYa_Z_XZIPMP[WMTa_ORPYT]baEB88=EEEEIWWJRUTWZc_U[ROZSKQLQYYb`_^XLTT^eOKHKHQIB>D5=;AOIJHELTTSQRX_^]YKIQTNH>BFLDF]ZRGPPWL3689QVMJRUMFZZ\YQHNLFN_[NWQVCDINHGJFQMJK^]YN1;JLSRB>QOXSMHVRTTMJPJKJJALJHDINRWFPZUKHIEHESVVOW[VXX_]aUQNFA@GG<=RNFNRQISTQWb_YLK=GNQJLNICDWS[\XPPJCIDLFGJPUTNJJRIJOURTV^KOcc\]QLHT][QPPKPXPSQG@GJP:C96AGCDNMKQ_^]\ZTZSZa\^RWccPTYV\UYQOVJFZXNP36HGCF;DQPQOMHQNNROKJJMH=:JLH?GETRMMWYRJ?CAJVYUNSQRPR]Z[]UXOJEC<<@PRNNTOGPRS\_]WAC@GQ[LJKLD?KZZTLTSIGCLOFBPOWVIIKNIBPOGNV_VNcc[UY[NS[TUSKOTVNIPODEIOB?>=DA>CJENRZ^\YXSWV[^^`OPa^X_[Zcf^[OTJE^bZXFI61=HFL^eWOLQDIMOPDBI;>9>=EJDB@EBEFPKPIUVVQ^[^ZIGVTNVZ_\UXUJDAAJJNU[[QVOMC@]_]\OKKLNSSMSTQKJKHIGMS[ZPXRTROVYVNOE<=:I?CAOVZV`UPRU_QKXX_]PKML^UMJCDKL<:IDE@GPHDFOcgah\Xe\]eb_`bdecneeYac\KMRRTQZYCE=7=HMQ`gZPUWJEFKLQAB>C@AA@?FBDDE@JOINFRTOS]S]]NGJSLXWVTYcZFAG?INVXYVRSPR;C\W[RRHDKXTKSNTQTQNNJQNOTYSLOYRGS]XOIH?;AFBBFXZW\XYJOY\QKSSV^TEEOYUQKCLJL<GKB>CTNB>ITc`a_XRjc]^`c`ZX\hmbkd\XSG?JQVU_[GBAEKJ^]cjbWEMIMTV]_XR\RF=EPNHDAKTFMULA:HTTSSRPSPK=CFFRURUbWMM[]KLNX^V]aVNQZZZ\TRMCGVRKOWPILPTVTMGGRe_QSJHFCMWSQGGKGHLLWelkeGDQQWTIMOLSWXH?IIHKICFWVNL9;LTUWKJDCXRX]ST[XJNHRVLRP__egf\TO?DFKT`f`CE@HSL^WhhiZGKJPW[[[ZQ_SB>LIIC;FLKIIMM@;GS`^SRSPOB9@?BFMZZbTRNV\THMOZ]aXOQQ[MOWTRH@GNPEPS]OKKQ^]KIMNgfXZEB?JUQRTGDRTNOMReaccLLXWXMONUT[SPGDGIGPQBHOPDL93ILTQOLD=RXXbUVXUDKIOOTPR_Xaj^[VTKGIKRU[dLOQSXaZYbbjcNNQPVZMGZ^^TQMNM<<:HB@BPVUJ?QH\Y[VONC;6<ACGHMP]V_[SWIKLJGKRM\SPOFFDIHLBKKP@COYONKNNPYNNXZX`_OSDETQIOSGCB=>EFU[ZUEMUR\RTUSNTQPAEMQSZ[KGDBDHF<CCLP>=8>bc_]ZS`]GI@BNTRHVScdVYXWUPKNIU[RJTPWYVTQX`mfSLOJSPKKUXWOQNIC8>EIAGFJPXB?QJV[b]NO?:65C<=JLRP[^XQZGNJRMVUT[TTNOJLHJIHEUPCKYUSMORXVYXR\[]XWNSLPURGJUKE>ACEGY\`UKOROYZVSXPTLBCMMST\SGEHECK??GHJHDA==bf]_US\_TMBCINLMQQgbY[]bZRUUMQ[P[`TKVLCFV_SKRUcYEF@B;<?BCEGCROWQOW_UOUIJ]ZWVbYNNEEAAKDJM=<KKPNJP:>EIW\VTNKDDKRRQ[ZPJ_aPYTV]\^`Z\X\ZRU_VWQTX^cZXSdcWRbd_WURSLHLNRHJXXNJIJJKYSOO[VOSRQTUC@=>8=VYISpm_b\Y_hYOV[T]afUWSTOOPVWWQSPHVS]]WRWN>@VZNNXR[[;DC><:57AHBDNQUW[QZWOROJ^Y[ZWYTSOMGFPIRJ<9CJNGGN?:DMW]VYJOGCFOTRd\KK^aQXWTZ__`_^YTYOP\\[U][Yeb\SfeU\^^e]NQVQLFMTKM_XMTUOFO[SQPTXMOMIOVNIF==A[RHOdf`g``aaTPZZU[_[VSOQSMPN]\KRTQOQRUVPADGAMNVXZ_UX4398=:6;MSJJJMPMNGBFBAHEPUQRLNMHNWLKQPFG;ANRFDHIGD?EPSIDNTCFFJMLd`OPaTOT^[`_TQ[PE=GHHKOOKPbXcf_S]Zfc\VeeCFILPLERNHUTU\_^QSTUY[^[TPFERVNLGBDDQTQZjdYZbfb]YeeaY\WVSUMV[YNNU\SWMGMKWW^[EJKINNV\W^V[:3A7AC;@JKRLSSROJEMMGB?EMOMLGNMPMWEEIRLB<>GNKHNKUJ=BPZQMSOBGGDLP[bRW]ZWXVU]TLNWPB?BJMUTOQI`^cf\XZXceV\_dIHIDEKOQHPRXZUZaTURYRVb^WL=AIOTSDAB;V\Q[jka[cbe^aifc\VQR[]WW_]RMWWZUMHLG``d^WXQOVTWZZVacIEI@HB?B@HSNFEFIMMUV@HIOXY[bPTX[LQCJGGQTJKBDH=;<UTORRPMLIIQSPEBA^]deZ\\PF@FNQZY`WVPOPU\VKBFPSVU\V][YOUVW=<A<NSVZSMNLE?LICDGJINKHSWNKWQSUMKVWZXUQde`ikkY[[[XUGNRUYX\]YYLJOXZRHJSTWX`X[\SFML\^Y\e^THDAHD@<;FKQFHKOKQLJ@JQ\aad_\WbXPKBKLFKTQQB@?@=>LUNKMRTUJOMROE>>[bd^PTUWIFJFSS`]XTNKWNPQFCMO[VVVV]_SIMML;7B:GFYUPGHF=<EHLEABCGIKTUKIVXVWDLTQb[SPaY_flkXT\TOTNGSWTZ`]\UNHWQTRIDTQRTJHIJRMTNZgZ]^][OOMN?BEMXNKDEHEFGOIMUMY`^_^`W]PXTJIGLIHMLMKFB78MNLFHABGUWOGLCKJLOYRWV\W=EEDPLZcYXUV^[MQFGOR_YU^^_\XLFOQ<A?9LKZWWQOE=BAII@HFKVZVVWNJQKNJ>KGFUYYZ`bVRch_WHNZZWPVX\XTSLW[RZa[PNEI@X\LNCJROYXffPQT^YXUOMFINSWII@E;?HMVRNSPSV\YTYURNQSRIOGIAMKCKBD;;MRKJMNIKPTPJEBNGGQT[]X\XDGCAIT`]R^]V`[NVQFOQ[WUYVX^_NGSI@CA=KN`[TTLN=>=AEB?JYT^\NTOJSJNNHJKFPPZ^fiUWd[\ZFPOSTPTTWUOLJMXX`_SPPICDIK;AT[PSRX[YRPOR]aROVUNWQOGEEFHF[_VXWPMKX[[ZF=JMDARQKGLC:<=BFJA<DJJGXPLNIJIHLNOLPT[[__d\WRRQE>KSaYSYhYX_LHBLEOMKPMWV?<ONQRGBLUegb][ZPKFSgaPTkmXOJPJHLPNMKJOPBH[WPUTN?>MPOR\Z\\RTB@BDHKOLSUTVNODFEN>AZ^SRY]X[UIHOY`YXa`YTDD;EECGJ\XUaVPIL[``V>;NIA@JSOIFD::>CDEGFGCAKXYJKHAAAOMPJKU^UZ[hb`[QJA<@M`bRT_a^_KHBJBCGJQLYR<?NHMNLJPVY_`ehcPOPWdcZXdj`WJMOKNNNLJDJJEIUVPMSV<9EDQWa\\aRIC<A=JRRPMSRVOSFCMN>@S]OPVY_\GCPLQUW\URV\FACFBGJL]ZRUNRJKLS\OI?KBOOJH<AKO<A:9>DGB@ISWVYQTFADDNG>F`cYR^ffcRPOJB?BIY_VXe[ZXIGRVOGRTVKVWA?>?NOZS\XOLV_c^MK[S_g_VY\cfA<D>URMNRPOOIKDQUUOIECBDSPVU_]YSB;?DG@MLGKGENVVMLJDDTVQJINSRAEKJIQPRQR\YB>@=GIHTe]SQQRQNTWXU@@POXUL>=BLNEB=<>GLDHDWXSOIPB?ACFI=HdbRLfgfiYYMJ@CFGWW[QV[^\EDP]RKOTORLK>>=BSVXXY]QRQZ]]GGZRf`[]_cigICC<SVWMPQTQFIIUUSIMEG?ENM[WVW_ZB?EKCHCELHJJLXWV[XKIPI@=<>>>CFSMLQSMNIRP@DC>IOFQ^ZcWTX^\PMOQEH`[MONSVZ`YHEKFVQOVIFONSNDD@C85BD7>TONL_]jjUXKHFMIGMLNMO][WMMSXFFPLNK<;JIFCPIMHOFNQAC??EGTY[T_\ei\SAEK@NYXSZf[ZUPX[OIGIKHRI;CONPWVS@99<CIHE>IEEVWZYURMTJI:>78F@FEOPIFPQKNPN?EMDGICPWV\XUUbaOLSWUT^_JKOWa`_WHMHRQQSRGDFIWSJMJK>2CC<?JPVRZ[h_OZUKDGIJKJHGUTOSOKSSPJJKJD8?MJ@APOIHMKKMK?DBLMPSXSXb`dZTLCEOQT^]`eTVNP]WKIELOOYS:AJOSSQWD@@<EISP>JGIW`UPIH@F@:8??FKCBEKRGIPXMM\Z;DJCEALTWU^]UUV[QINUYXRZRHPS[Xa]VTR[TOOIECIJJMKLNKG>E;<:IQVN\dkdVWIBCEC@UUTRa^VVTYQIJWMKEH==EC@@EDDMPQJJKMNM]YYOMPVSRRVYSROSPRPZaf]XP\]ZJERUOILL>CLSDISQOGSOAEPP:;<JY[TPQUHH:59BFCOLGCIHENXSDGXR69DND?MW^T`cY[XSFEKJS^UXRMHIQMTYZRWYTRFCPMOFOMNIDKFGF<9@MOWW\efj^OH=>EIGRR^\cXV[U\LIOTOQMJ?@>=ACAHKQJOIMFOIJWSPOIQOQJN[OSU]WVTU\_cg]]YSSD@PRSSNTGBQVKIMKNNVN:;KE;>ADRSLQ