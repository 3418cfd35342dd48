P5
200 100
255
OPPSSVWXWWVUVURPONNNOPMNLLMLOPNMMKJIIIIKMMMLLKIKLKJHHFDFFHNTWZ[[]]\YWTSSPQSRSTWZ[YRNHECDEDDJOUUVVSRMLKLNPRNOVYXSORRPRT\aeea][VNNLOOPKJRVUMRTKGNPORRRWYM>AHEGPMJSVYWVMGJJOSX]][SPLDDEOXWQQVWYYXSNKHHHJKPVPQSTUUVWWVUUTTRPOOONNQNNOONMMONMLLKKIIJLLLMMLKKKMMLIFFDDEFMSUY\\^^\ZXVTURQQQSTVZ[ZULIFFFFDEJLSVVSSMIJIKMQSMOVXWROLMNRS\aec]\ZWTPPRTRMMSRUWW\MDOSRSNSTRNEILIMPMIMRQUXQNJFOWZ\[WTSLCCENZYUW[XXYXRNIIIFJLPUPSSSUUSVUUWUTSQQONOMOOPNMNNPOOPONMKHHJKLMNMMNLKLMMKIGEDDDGJNQVYZ\[[ZWVUTSSQPPRVW\ZXOLIJJGFEIOQUTRNJJKLNPQRPQVVTQMLJJNT\^bc]\[Y[XSPPNNRROT`[\OFS[\]SQKGKIPRLIKLIHMLT[SQPEMZXUWWTVPHFHPYZXY[XTUUOMJKJGKNTVPSTTUUTUTRTRQONPONONPOQNNOOQSRSQQNKJJJKLMOMNOMMNONLJGEECDFHKNRUVXXYYWWVURSPPMPQTZZXURSRPJKHMSVWTQMKMOQRURQTUXVRPQRLJIMWWY[[ZXVRSSQMJKPPMS]ZZWPSXVTSOOUTPPQQRUQMMRTV[USTORYWTWYVYULKMPUUSSUWWVTRQRPKKOSZ[TSUSUTSRSQPQQOONMOOOPPQPQQRRTVWUUQNKLLKLNOPPOMMPPNMLIGGFEEEHKMRTTVVWVTTUTTRQNMOSXZYYXYYTOMLOU[[YQMMMQWXWSRTZ[WPPXWRMGGQRMPVWRNIKRVTRRSPNXXXZYWWXRLPNZb\YOS_e_SPQ[]]^\\YVUVWWVVY\TMMONNNLOQUXXVXWWTQOUY\]VTTSSTSQQRPOPNOMMONOPOQPQRTVWYZXVRQOLMKLOPQPONNPPOMLJHHFEFEFIKMOOQSSRRSTVUSQNMORWYZZZYYVRLKMUY]WRNLMRVYWWTTWYVTTYYYTMINPJMPQNLLMOTQQRUU[`^caNMTUSKMRZ]\_[^de[PONX^\\^_\YTSUVTSUUSSUPNLLKMPRTVZZZ[VUUWXZ[VUVTSSRRQPOLNNMOMLNOPNQRRSTVYZYZYVTSPLMMOONONOONOQPLKIGGGGGFFHIIKKONORSSSTRQNOOQUUUWWWWUQKIMUXZWSOJMRVUUXURQSSUVVX]\PJLMLNNMJKLKHKHIKO[c`cjePEKPMBEWYWaebcf^RRQLX\ZX\[XZWUSRRTSPSZ\TMPPMORUUX[Z[ZWVZYXYXTUVTRRQOPNMNMLJMKJNLOPORSTUWZZZ\YXURPNNNMMMMNNNNPPOMLJHIJGFFEFFFGGJJMPOQRQNOMNPQRRQRRSTRNLJNTYXXSMJNSXWWYXUPOPQRSVYZRMLLNPQQJIMHDJLMKKRQNS\ZSMOUJEQU[bb\XY[YSQNMSRWb_\^^\VTUVUSQV_]VRUSQSWYZ\[YWWXYZ\YYWVVUSSPPMOLLMJJGJHJLLMNNOQTTXYZZ[YWWTPOMLKLKKMMNOOONNLMLIHHGEDEEEDEGHJLONNKLKNNONNOMOLONOLLLPTYWUSMMPUXY\[\VPMNPNPPSTQNMNRTUTLIIHJLNSNJFDGFMOTVQWOKTR]nfWRSTWYPMPOLRdc`fg^UTUVSSVYa_WXYWVVW[]\ZVRTWZXXYXUUSVQQNOMLMJJIIGHGHIKKLLMMQSTUXYXXWWURPNLKKJKLLMMMNNMNNLJKIIGEEFEEEDGIJLKKHJKNQNNNMMMKNLNLLMPUVUSRQORUY[^[XQNLKNPPPQPKKOQWYYUOKGJLHHPNJJHHJNOXYNNGFLKSddTOUUUVSNRWV\_^_bb\VVSRPT[]aaZVUUUWW\^\VRRSXYXUXYUUQRPNNMJIKJIFHFEFGHHJLLMMNRTTVWVVUTSQOOMLJIIJJIKMNNMMPNLMKKLIIJGGECGIJKJKHHKMQRRQPQPOPPPMMOQSQPRSQOQVZ]^ZURNKKMQQPQNIIPV\`ZTTPLJHHILIHJA?IMKS^PC?@HCK]bZZ^[[X[WU\`bZZ^_``[XRPQSZbfb\XRPOSY^_ZRSSWZXWTVXURROPLLIIHHGFEEDDDEFGIIKLMMNQRSSRRSSQRNNNLKIGHIIKKMNMNPPONNNOOOONKIIHIJKKJIKLQRTUSUVUWWUQMOPQNMMPRQQQX]__^[VSNKLMKJLMMOTUW\VTWQRRKMQQONKDKRLGQZTPE=FGO^\WY\[_\\^Z[ZWQY_a`[RMKOSUX`f`YXRNKOYa`YRPSUSRQRUUTPQNLLIIIGFEDCBBCCDEFFFHKLKKLONOONPRQPOMMKIGHHGHIJKLNNNQQPQRTTUUSQOLKIKKIHILOTWWWWXZ\\[YTPPPONIIJMNNPZ`caa`]YROLKFFJNSXXSQQRTVVY[UTX[RRMHTZQN[\WYL>JRSXSKMPTYX\_[UOKLV^\XOEDCLSUV\a[USRKIQ[_]VPNRPMKKOSSROOOLKIJFGEDCBCBBAACEEFHHJJIJKJKMMLONOPMLLIGHHGHIJKKLNOQQQTVWWZYVSONMLJKGGHMQUXYYY]]^_`_XSSQOMKJJIIJNW]ad`b]YTQPOIGLP[_\UPNQSV\XTRUWXURKEMSRNX`b\ODOYYYRIMSVXX\]ZQKIMTYWUKFIGJMLOX^]ZXRKJTZZXQLNNMJJINQPPNONNLIGGEDEDCBCBBAADEFIIIKJJIJHLMLMLLMMJJJHGGGHIIJKKMNNPRTWX[ZXWSONLLKKIGGIOTWZ[[_^]`a`YURSPMNLLHEFLSXZ]^_[XSPPQMLKQ_d`YPNQQW[TLMVVUXVMGHPOJYeg\RNRVTTOJJRUTWVRVRHHIMQRQMKOKGGINYada^TNPTWWTOJILMMMKNQQNOOLMKKHIFEFDCCDDCCDFDFFJJJIIJKJLLMLNLJKIIHHIJKJIIHIJLMLNRSUXZZZVSPNJJJGEBCEIRVY\^]_^^^][VQROPNNJFCBFMSTVVWXWPMMMNLKP[``\PMMOTWQQQRUTVSUULROQZ_]WPIKVTRNIT[]ZXVSTQECDKQQPPNOJHKNU\bffcZTVWYYXUJEGNPOPQQOONPMONNKKIFFFCDDDCCDDDFHJJJKHJJLKKMLNLKJJIGHKLLKKKJHJKIKMPRUXXYYVRPJHGGEA@@BHMUWX]_`][\[XUSPNPOOMGCDELPOPPTUUOIJJLLMOTV^[QJOQQRTVSMORWT]d[]TMTWXZNCNTPTQKZhdb`\[[XLFDKSUURNKGKPTY\]bgd_Z\^___XJEFJMOQUQMONQPOPPMMLJHGHGEDBEDDDFHJJLJKJKKKMLMMJHJIHGIJLNNMLJHHIJIKNQTVXXWUSOKIGEDCA@CINRUY[`^\YZXWSQPNMMMMIEDGMPPLOOTUOIGHNNOPTUZZTPRSQORXPLORYZ^`W[VJPNTVORYOLSQS[ea]]YVSRPMIN\]YWQKGIRWXZ\_dd`^^_b`^SJFHIKOPQNNQOQPORPQNNNNJJHFEDEDFFHGHKLKNOLLMOMMOMIJJIHIJMNOOKKJHHHJLNRTUXYWWTOMJGECDDDJMQRTXZ[\YWUTTQONMLKKJIGEJQUTRONPQLHGHPTRRVXXVUWWXSNRWLKQTWZ]^NNZUKJLIU_ULNTX[_begZJLKMUYSVaa]\VQMLQTUZ^`ca][[]]XXRJJLMLQQNOQQOSRSQSRRRPOLKJGFFFEFHGJKJLOKMOMOQNPOMLIJIHIKNPPOLKJIIHJMNRUWXXWVURNKGGGGIKMPRUVVWXYUQPPPONKIJGHGHJKQX[ZWPMMMJGHJOTVUWYTSYZZYRMQSOMRSVX\bVJV^XRQQX^URWQNTVS^eSLOWYVZSPYYRPNMMSVTUZ_cb`YVXXTPQLNNQRRRRQRRPOQTUTVUTSTPNMJJJHGFHGIILMNMKMPOOQPNNLMLJHIKLNPQPNLJIIJMNOPRUWZXVUSPMJIKMORRRRSTWVUTOJIIMMMLIGCBEEJOX^`]ZQKLLIDFIMRUWXWSU\]]WPKOPSMLIQ\bf[MV^`b`^]gf\VONJGADVQMV_ZPWTLJG;<BHPVZWUZ`fc_TQSOJGGJPTUYWVVUVXTRSVTVXXTTUSQNKKIFHFIJIJLLMNONNPPPQPPNMKJHHJMOOQQOMLKLMNORRTTVXWVUSQOLJMQSUUWVRQSVURLGFHKMQNIDA?BELSZ_aaYSMLMHGHLNPRUTRQUZ^`ZRMMOMJMOW`_Z\XZ_fkaZ`i`YUQPNLFCFINV]YSYVNE?;>ADLRXYTX_ba\SOOKFEEIRWWZYYXX\^YSTUUVUWVUTSPONJIIIHIJJLMNNOONOPPQQQNLMJHHJJMNOPQQONLLMNPQRRTUYVUWURNMMNQSVYWUSRRTURNIFGKPOPJD@?AFLRUXY]VRMPQPLMPPOPSPOPV^c`ZQOPRGFNS[^YU^ieafk\P\dXXXQPIIPG8CUW^`\VOMECDBEFFLRSTV[\ZUNLMMCDEJQXY[\^[]``[QUVTVVVWURQQNMJILJMKKNMOOQONPPRQQPOOLJIIGHHKOOQQQPONOOMLNNORTXXWYVUQQQRSWXYZWUVTTVTOKGFLNOMIEBBBHJNNPRSQQMPRQSQSSSTUOOSY]^\VRPSRGEJMS[^XY__]_j]NVYZ[XTNFFID@EPOR\bXKKLKLJLGAIUVUR[]ZTKKLI@@DIPX[^]]^__]ZRSSSUUTRSQPPPKJLKJMNOOPQQOPPPOPPQPMMLGGIHHGJNPRRQPONNONLLMLNQTVWYXWURSSSVVXZ[ZWVVVUPMFEHKMMIEDFGHIKILLMPQNKNOUTVTTXXRSZ\WWXSNNQUHA>@MSajUEPX^kcZXTcnZE?9:9?JKPNGNaYKS\YY[WMEP]ZTU]baYLKKG=:AIQY[\Z[^^]ZVSSRRSPQRQRPPOLMMMLOPQRRPQQQOOPOPOONMJFEEDFJKMNPQPPNMKLNLIGILOQUVWYYWVTUVTUWYY[ZZXWUOKHEFKNLJEGJJHIILKLKMPOKIOTUTQRWYVV[WVWTRNNNPIB?:HT`gVKPT]dgaZY]eTEEC@6>LMNPJM[VLPVVWXTOKT`]XZ`caYMKKB?:>EPY\WVYY[XVTPOPPQPNQPPONMMNKNONPRTTRRRONOMOPOPNLKHFDFGFILNMNPPOLKLKGFFHKNQSUVWYWXUUTTRSVVYZZXUUQKJHKNOLJHIKKJLJLKKMMQQMHMQRMMQU[\[TPQQSSQPMG?A=5EVac][SJOU`c][ckUEDIM=APMLQSQRVUQNRROKKKU^\YY^_^VKGJE><=EOY^YVSUXTRQMNPPMMKMMMMKMMMMNONSRSTSSQPPOOPPPPQMKIGEDFGIJLLLLKNKIJIECEEILNQUUTUVQQRQROOPRWWXYUTPPOPRSTRNNLLLOOQPSQRRVUSOPMJIHJKSYUQOOOSUSQPNGID=KX[a^ZWSU_^[]YacXPHQOEIMSQQVWXSROLOPSPPTW]YXY\]^VNOPMFCCGP\_[SPTTSTSLOMMKIIJKKMKNNKMNNQSSUUTTRQPOPPQSQPNMJIHFGHIIKLKJIJJIHFFDCDGMNNQSSQQPQOMKJJKOQSUSURTUWYZ[ZYVQNMNOQRXY[ZYWVVWOHE@CCFFPOPQLINQNSUURXXPSRRS[[XYX`[LKRK=P^ZcXKPWVMOQRTQOHDFIU\Z]]XVW[a``[XY[VPOKOU__ZPORVXUQMMJJIHJGHJJINKMMPPQRRURSTRRPQPQSTTTPNMJIKIIIJLJIFGIIIHFECABEKLMPQPNNNMLIHIHIKKNRQQSUV\]____ZWTRPRQTX[_`[WUZXPI@=BFDGNSUPJJKLMPTWTZZPQXWRT[]^`_YSLKHCUZSXRJQVRQROORWPIGLNRWX[\[YZ[bc_^^bf`XVUUX\\XRQQUTTQJKIHHIGHGGJIKLLMNNONRTSSTRQQQQSTUWTSQOOMMLJJIIIGHHHHIIEEC?AFHKMNPMNLJKIHGHFHJIKNNPQRWY\^`ca\YVUSTSU[]c_[VUVTNIEDGIGHNXTROJGFLQZ\ZZVLU\ZZ\b`\][[VJAMXWWPLMIP]YX\VUXZTMMSOLOUW[`_Z[]`_`bhid^\YYXXYWUSSVUQOKIIHFEGEHFIJKHKLMMOOPRRTSRRRRSTTXVTUUSQRPNLKJJGGHFFHIHFC??ADGILMONMMKJHFGHIFGGIKMMMOTVX[``_^[[WTTVY[`_^ZURRRMIGILKHFMVURQNIIMV_\WZUL[][ZY][XY_\WSKPVUVNIJLTZWQV\WTZYPJPRNQRTU^\YWXZa_\_`\\\][YVUYXXXUNIGIGHIHEEGIHIKJJLLMNMNMOQSRRPPPSVVWVVUUTUTRPONMKJIHIJIJJECC@@AEFJLMOMLLIHIIGHIKJILMLNOPSWW\]`___]ZYY\_a`]YTQPPMHIKMLLHKRQORSRSSVWURWPIXcegZTX[_aZVYTWSJRXVXWPLQYY]VGQ]QHLPQTOORVVYXW\^[USRRVZ__]ZZ[\^_WKAAGHIHGJHHFHIJJKKJLMMMMOQRQOQSQUWWWWVUUTSTURQNLLKJIJKKKJGCAA>@CDHJKONMKJIIIHLMLJJJKKLNPTSXZ]_bcd`\YZ]`^^^XSNOQKFFHMOJJLKMNRVXXRMLQROQMV_`e`TWZ[_^VVRNNTXZ^\[YRX^Z[WLU_VORQUTKHOUWW[`a_[VROQY^`a]ZX[_baVG==JHJIGKIKIKLLJKNMMMNOMNPOPQORSUVWWYVTVVVTTSRPNMMMLNNKKIHFCBABDEEIKLNMMMLJLKLMMLLKJKNNQRTVZ[]bddc^WY\]\\][QMOPNFADKNJHJKMPX[^YRKHJMJUZZ^ce^[Y[VTVQS[XT]hjh^[\ZWNT_[WZa^VSRTSJIQYZ[`ge][ZWW[[___ZVSVZa_UG>=KJIKJLLLLKLLNMPNONNONMLNLNPSUWWWYVUTTSTTTSQSPOOOPPOMKHHFCBBADEFHJKMNNMKLLNNLMKKKJMMNORPTRW[_`b`]ZVYZY[\\TLNQQLFGNPMKKHFJMRORSRMJMMV`XT[\YYZ\]]TP[d]UYchh_TSZVJS\WU[_[UUTRTMJRYUW\a`ZYYZ]_[]][UNLPX`\SHDDKJKKMONOLPPOQPQQPQMKMLKLNOPTVWWWYXWTSRPRSQQQQRRRRSQNKHHGFEDCDFDEHIKMNPPONNQOKKIILNNOMMMOPTW[[\\YZVWZ\\\YSMKPTROOPSOOGA:=??9<PYUTTX]^MBEHFCDKW[djaZY[`i_U\Y\dZRUTSOPZYUUZVRJFOUPORUVUVWY\`_\[VLGFLW[XRJJLLNMMNNPPPRSSRRTSQPPNNKKLMNQQUWZYZXUSSQNNOOQRSTSTUSQNKIIGEEDEFEEGFGIIMPMNQPRQLJHJMLMLKIJLOPSTVYXXYXY[[[\YQJJOVXXWVWTPG?999958ISSPRVZ[I>EFA@GHW_^dd_][dcYVY`\\WQSSOMSVPOSTPMHGNRQNMNPSTWXZ]]\[UMIHJSYUQKNQMLNONPSSRTTTUUUTTSQPKKJJKNNOSVYXZWVUPMNOOOQPQSSSTSOMKIHFEFEFFFDDFFHKKLOONPROMIJJKKJHEEGJLLLPRRTVWVWXZZVVSPLNTY\\][ZVG<:;:<>@HKQQOMVYE?C?IOEDNVYVag`cbY_deiifWHKSSY\QJOOHIFHSURTQOIJLSZYYYYZ\WPKJOUVUPOOOMONMPQTTSUUWXUVVTSPLLJIIJLLPSVVVYXVVRONLNOMPQQRSTTROKJIFFGEEHIHEGJKIKKMMOQPOKKKIIHHFDEGHKLJKMORRPRSUTURPQPMOUVY\YWYWG>???ADHKKNQPNUTE9;7DJFINPRQ^fdg`\acbahhVHLTTWTNJOSNLGLUTPRQPIFIRYZXYXXWVQOMMOONLKLKNNMQPSRUTUUWXWXWTSRMNLJKKKNPPTVWXXWTRQONLONMQONQQOPNLJIGFEEFIIHJJJJKKKJJNPQPMHIJJHHCBEDEILKKKPMLLKLKKMLIMONPSWYXUTWYQHDEHHLMHFGMQKJKB:@AC@EOVVQO`ghljc^b[RW^[UUYURVTORX\VIHLNPTWQHFGMS\^XVTQPOPONNIGHHHFLMOPRRTTVWWVWXXXUPPOLJJIILLORTSUWVWVSQPPONLLMLLLMNOONLKJFEFIJKLLLKLLLLKLMOPOLIHIHHFECCEEJKKKMMKKIIHIHFHEHILQUYYYUVXZQOJKOMKMJKHJONLJ=4;AEGPSTZWP]``ddcZYZUWXVPQ^\Z]\VPY\SNIJLOQWSIFEKU\]YUSOJKPPMJGEEHGEJLNPRTRVWXYWZYXWTSRPNJLJHLLMPRTSTVTSSPQQPROMNLKKKMONNPNKIFHHIJJLJMMNMLLJOOOOLHHGFFEEEEGKPQQRPQQOLJJHFBDCBDFJSX\[YY\\UPNNQRIEJNKLVTKL>5;?OXSNU^XQ_ja\[\YTV]XLJJNRZ_`e_Z[VQIFGEGPSQMJEKZ\XUTRNKLOOOJIIHLMLJLLOQSTVWWYYYXWVTSOOMLKJKMMMLQQPPRRSSRPRQPONNLIIKKLOQTSOLJHIKKNOMMMNMMIJLOOOKGFEFDFILMPTVZXUTUTTOLHFCCDECEDIMSYYXXZ[TMHLPPGFFHECNPGDE?><LSOJT_YNai`\YZRQSVTMLEJMPTXa`VXVRLGEFJRWTPMGLWWSPRTQQOOOOKILMTXVJJNOQQRTWWWWXYYWVURONKLMKLLMNMMMOOPQPSSQRRRQNKIIJIMRRTUTQMKKLLNONNNMKLKJKLONIFDDBEFKQVZZ]a`]XWXUNGFDDDCGFIHGJMTXYXUSPJKLIDBB=:77@IEETXQQNQMLORNQWRMJHEFIMRNNOEFNONQWWQPQOOLHHOTVUTUOOURKPVXXVQQPPMMNQY^^HILMOQPTVWWVYYXXVSRQOMLJKMOLKKKHJLKOPPRSTSSQMLJIILNPVYWWVPNNMLNNMOPMNMIKLLNMKGDDEDIOVZ_^bed`[YXTLGFBCCCGKKHGGKPUTTONMIKMFBGG=78;ACDHW]ZSKIPNOUWYQRPJCCCAPVNPKDGOVPPSRQOLJNMHLPPMPTTPQVUQQX]]YRORSOMOV_dfFGKLNOPRSVWXZYXYVRQQOKMKKMOMKKJHGKKLQRSVVTRQOKIGGLNQVWYYWRQQPNNNNMMMKHHHJLKKKHFGFDJPW[]`cdc_]YWRNIFCDFCDGJHGILLNLKIJLOLJHJPPC8=?9;FKUX[VQPLIKGKTZaa\MEMJMRMMD>CFHKLHHNSPOMLPPPOHJQQQQUWWWX\[VOONQRTVZ`eeGFIKNMQRTTXYWZZXVTRQNLMNLMMIKIIHHHJMNRVWWWTRNIHJGIPTXZZXWVURQPNMMKLKJIHHIJHHFGFEEEHOWY]_aa`\YUQMIIEGCCDCEEGFJLLJKJHINQMKJKRRE;>C<9CGT[[^\WONI@HNRZVTNHKLQOMMC>?DHOODFNTYWPMRSQRMMQTRTYVVTVXVSPQPRSW[^`bcFHHIKKMPRSVUWWWTTSPMLLKMMNNKKKIFHIJNPTVWXVRQPIEFEJOSXZYYWVWTQONLKKIHGFFEEEFEEEFECCENTWXX\\\XSQMLIKHDA==>>CFJOQPLQRLKPTTPLMORKD@=95=?MVUQLQNNXRTVUYRWXMMUPILMIIHFHEFCLZ^cc][^YYXSRX]^_WRLMOQSSTPTUV\^_`a`EDIJJMMOPSTUWWWVTQOMLKLLMMNMIJIHHJJNTUVWYXTNKIFEEJNQW\\ZXUTRQNKJIJIHHFDCBBABCACCBDDIPXYYYVXTPONLLLJE@;;=?CFMTVVNSUPRTUPQKHOQOHCA::<?ISVUPTNPZSTYWVV[SNTNKHAGMMKECC??Qbaa^[^a_^XSW\]_a^UNLLOOTUSUWZ_aa^]]EGGHIJLOOPSSTUTRSQOLLKJJMNLLLIJJIKMPRTVVYWRMKFCDGIMSVYZXYVTQONLLLJIHFEDC@>?A@@?ACCFMOUVVVTSQNMLNNMGCB<;=AGINUWXTSQNOTRONLHLPUSKJB:>DT\baTQQZa][b[XccREJORTMLRXXK?<:;Ja\WWVWVUWTSVZWYXXTLNPOLSSVW\]aa`]\XFEGHIHJLNNNQRRPSRQLMKKLMKMMOKKJIKNMOUWWZYVTNHFDDFINTUWZWURSQMMKJKLKIHHEBAABB@CCCFHJKMPQQROQONIKMMMIHDEEFIMQQUZWUSMOPRRNONOSTTVRRI@FJRY^ZNJNT[bh^TZ\]UKSONTOQRWVGC>??K_]WYXPPSVVTUVTSQRNKMLNNOQSV[\^_]YWWDCFHHGIKKNLONQNQQNMJKJJJKJKLKIIJLMPRRTXWWVRNHFEEHJLPUWXUSROMMLKJMMKLKIGFEDECCCCGJMMNKKKKLKLKIHIIIIJKMNRTRRTX[ZVSNKOPMMLNPRPS]_^\WXZXOOQSLDLPKOYXJCGPQLTYY[TRVRC;B@:9CMMMQOKHPX]_XRMMNJIGGJLONLOQX[[[XXUREDEGGIGJILJNLMMLLMKKJIKIKJKIKKJKMLPSUUVXYVQPMGFFGJMRVVUUROMLKJILMLMKKKIIHGFHEEEHLQPOIGFFJJHFEFDCEHJOTVZ[WXXX[ZXQNMRSONKNSTPT_ba^]\\[RLNOMHJPLNV\QAJPMONJQZSPSOA5<A76@FCFGHIHOX^`YPNONLJHHIMOQNOQQRTVUSQQFEGHHIGKHJIKJKLLLLKKJKJLKJIHIJIILPPRUVWVWVRNIGFFHJMQSVVSPPKKKHIJHIKLLKKIHFHJIKIMQUTNIFDEEDEEFCDCCFHNU[]\ZXYVUUXXVRTUTPNLTWTWbed``_VRQPPIEBHPRRMNNEGEBKG?FFMYI??9>A>?GRLHHKICLZ\[ZRSROOPOMNRTSSPQMNRSVUTRFFGGHHFGIHHHJLJMMIKIJJKKLKJGIKJJKNPPRVWVWURNJIHHIJMRUVSQNKJIHIHIJJKIJIHIFFILMNMPQSSNJFDEEEDCCDDCBEHNW[]][[ZWSWZZXRQTWSNPXXXY`dba__[QLJIKJFNVQLIDJLFAAHJGGJSWG;==;<?@BLLFGNJEM\[[\XYYVRRROPRUWWTRQQTTUUURGFGHHHGFFFGHHIJLKHKKIJJJHIHHGIILNPQQTVVXXVSOLJJHFHLNRTROLIHGHIIHHFHHHIIHHFGKORTQPONKHFDEEA@BEGGCADFKTWZ^`_]ZZ[\[TMNOVWQQY\VV[]b_VURHJJLOJHQTB:C?DIHEHMUVMJHJH>;BINJLHDIPKLMMS^`bacd_ZTSOLPQWYX[[VTUVVURRIIIIHGFGGEGHKKKJKLKKKKJJIGHHHJKKMPQRSTUVVTROMIGGFHILOPPNKHFFHIJIHHIGFGGFFGFKQSTSQONJEBFGDCAEGHGEFCCGNSW[^a`^`^]WPMKNTUSQ\`YUY`ddSNMDHNRQNHIPD7?CKLIMKNW]VPNIE;9CMSOMIJLMIFMTW[^^eigd`\UOOPQUWXWXYUSVURPNKIJJHGHHFIGHJIIJKLIJJHKJJJJLJLLMLMPQRUUVVTRMJIFEFGGMPPQMJHHHIJIKLLLJHFDEEGIMPUUUROKIEDHFHFFEIIJGGGCEKNPTY^aba`]XNHLORTQQ[_\ZckigWJEFIJSTLGII@AJIT`YTPGOTPTURI>=EKXWOLNG>CIKS^_`[ahief^UPOTSRQTTWUSSWUSRNJHJKIIGGIIIIIJLJMLKJJJIIJIJKKMOOOQPOQRSTSQOMKGFDEEGKLMOMJGGJMONOOPNOJHGGGGJNPRUWTROJFEFHHGIHKMMKLKJLLMOSRU]a`a^ZSNMRVTPRY^[[bbedUHCDNRTSOKEE=;AJY\VUSGJSSQRTMGEEOXSLJLF=>FLOY_[U\cfcc^WSUXXRQRSUUTVXVROPKJKJKJJIGIJIJJKLHKLLIJJILJLMLNOOQPPPQRQRPONJGEBBDEHIKOPNJIIMRSVUWVSQNKJIHIKOQTVVUUPLJFHIIKKLMNLNPSUTSQTSSTX[^_\XUSQQUUTWXUQTY[cdXOFEPUXVROY]STV^_TOQOCGRHA>:FLS\ZPRYTPKDCGHAISPMV_``^[XX\]\XVTTWXUZ^]XPOKMLKKKIHKIIHKMLMLNMKLKKMLMOPOOPQPPOPPOPQOLKHFECBCEHKLNOOMMNPUVY\ZXUSPNLKIIJMSUTWWUSNIGIIKOOPNOLOSYY[XWVWSRRXY[YTTTQPRUXYXSONUU\aWNGHSYXTTT^e]UX`[VYUG?CKE<;7ALSZQKSWVOPLIHCAFMNMP[\]]XV\][[YWUUWX]cdbXUPKMLJLKIKJIIJJKMMJLMLKJKLLONOQQSSQQPPPONMLLKHECCCDFGKMQQONLNQTZ]\\ZWSQNPLKKNQTWVWZVSPJEHIMOPRNKLMSZ[\\ZZVRQRUVUVOLOPTUTWYWXPMWYXWPKJKT[UU\WPSY[VQNQYXRTMCC<?IJRVQPMLONKQVSKDCJOTU[[ZXXYYXYVVVTVVUX]bcaXROKNLMKKLKKJJIKLKMMMMNLKKLNMNNNSSRQOPPPNLKKLIFEEEEDEIKMRROQOOSU[^^\[VTPOONNOPTUWXWXYTRNIHLMNOPOKKLSW[ZXXXSQQSRUWVQNPSTVUYXZ[QPU][UQMIHT_[T^_PLSSOMMJPOMXQBE?<HQZXXTNMJGIPYVMGGMQUXYYVUSWXWWPNPTTYZ]^bb\UONLMLKMLLMKLMJLMMOMLMMNLLLMMMOORRSTSRQNMLKKJHFECCDFFGKOPQOLMPSVYZ][WTQQRQTTTTWXYYXWXUQNKLLNNOOQPNOPXXVVUSQPPWZZYXTUXXUXYWWWTNNW[a\UPMLPWUW``RNSQTRQUZ]PCIRQGCLRLNVKCGLOUPMOLHPSOPPRRNNOUVYXOJHMX\_baabZRMIKJLMLMNMLLKKNNNPNNMNNKLLLNOOQSTSTRPPOMLJJHGHFEFDFHHLQQONNNNPUXY[XTTRPQVWYYXY[ZYXXYUQNNLLOMOQRURRSVXXTQMMOUZZXWWVZ][YWZXUNMNOX]^aVNLMPRWZ^[TKKWZQRVY_L:HWOAHMKJQXKAKSUWLGHKOVSNNOOJHHLPX[[RJHN\deecc_[PIEKLKMNMNNNNONMPPOOPPOMLKMONNOQSRSTRQNMLLKIHFGHFHEGKJMONMKNOORTXXVVSQPRUVXZZZ\Y[YXXWVRNMLMOONSUVUWXVWVQOMMQXZYUUVWZ^][VXWTLGJP[aZ[SNRTVTUUUURMR[\WW\Y[SFEFILPRSTTURTMINJBCLTVURPPMJLIGLPY_[OMHQ^dc`^^^ZOHDIKKMPNPPQOPOOQPPQSQPOMLNOMNPRSTTSTQOONLJIGFFHFGGFIKLMNPPNOQSWWWUSOMPSVXZ[ZYWZWVWY[WROKKKJMOPUVXWTURSNNNMPWYXRQVXY]^[UUVSKJKKZcYTMJRXWTQQPOKOXWWXVZZ^VGBDIHJOQPTPOTLGJECCLVXUQROJHLLHIQVZXPKNVbeebZ[]YQIGILLOPQQPSPRQQRQRRSQOQPOPPOQRSRSTUSQOPNMJFFFFHIGIKJIKMMNONOQUXWUSPNNQSW[[[YVWTTTU[][UOIEGHKKNRVUURPNOLMNNOQTRORV\Y[ZWQRSUPROIR[YVQORUWSNORWSXRCMSQSV[VNLGHMIDHKOKJTVSSTSRTX]^VNJGHIGADKRSRPPTXagg`YY[ZTKJJKMOQQSTRSRTRRPRSRSRRRRRRTSRTTSSRSQPONLJGIGGGHIILMLLNOMNOORSUVWQPPORUX\\ZYVSRPSW\_]WNHFDBDINOQRUNJKLJLLMMNOQLNRY\TRPNLNUWYNJOUYYWVVSTSLJNTZZF>LMNVXQR]OCHLLHHHIGOW[ZUWXYW\be[LJJIFC?BIMMMOPTY`eebYVXXQNLHKLNSPRSSSRSTTSRTTUTRQRTTUUUVUTTTUSSQOLKJHFHIJMIILLLNNMMNPQSVWWSQRQSWYZZZWSROQTV^]]XMGCBDEINRQQOMIJKHIHIMNNOLLOPSRMOLLMRY[PPWW^b__[STUSSPR[ZFAIKTX[YWYRNLKIMPIINV\XZVQW]^[VYSJLNH><>EKMKKNQU[_a`[XXVTQNNJKNPPPSTTRRUSSSSRTTSTUTTVVVVVTTTTVTRQPNLLKJJLLJJKLLLNONLNOOQSSTTSSSTX\[YVTSQQQSTY[YTOIECDGLOQSQMMMLKJGEIMNNKKJKOPSUSRRPT\\QMWZ`a\a[WURRYWPZ[L>IMQWY_]VTTPMHHPMLW[^\[TNSZ[YUPOJOSL<;?CIMHFMSVY_][XWXXWSQPIJLNROSTURQSSSRTRUWTUVVVXXXXVTVVTTVTSRMMMKLMNNMLKKKKMNNNMLNPPRSUTSTVY\ZXTSRPPPRUWVVRNIHFHKOSRSSRQPNKFDILKNJJHGILS[_][YXZ[WRMORZ[XUU[\[X[UOWXODIGKSNUSKHCEHJBEV\^]YQSTNOPTUQOPMNTNCA>@HHEEMRRUYYWWXZ\\YTTIJMPPPQSPSQPRRQUUUVWUUVWXWXVVVUTUVUTTRPQONOPOOOMLJILNNNONNLKMNQQRSTWZ[YWSQPPOOPRUSSONHHILPSVUWSVWUOJFGHLIHFIFHIMVbcb^\Y\XTRRNKUZTOQYee_cUHTUQIFEKRQUPEEJIGEAHV[XUTLNOLPRWWOMMOOSOEC?AHJDDKPRSVVUUZ]^_[XWJLLNNOPRPRQPSQSTTVUUTVVVVXVVVVVUVVVUTSRRRQRQRQOMMLKMNPQOMMKJKKMOPRVWZ[YVROMPOOOONNONPJKKPUVWXXXYZWQKIIIIIFDGKMNU]b_[WTTUYWRVUPU\VMMZbbb`TMXUOLKIIMRSMHFCFHDENWWX_`XYWPRV[UNQUUSRLC@@ENNIHLQQVUXW[^_a_[WWJKKLLNOPRPOPPRSSSTVVUUUUUVVTVVXVUWWWVWUVWUTSSSQONNPOQQPRQNMKKJJLORTVWUUSTONNNMMJKMLLLJIKOTWYZ]\][YTOKJJGFEBFKQRU][UPQSROSTTXWSUWSMQUYZ__Z[]XSQQJHMVTLEC@EKGFO[XXac]\UMV\]UPUYSNMJDBFKRPOMOQRVWXZ]``]ZWWUNKKNNNOQRRRPPQQRSTTVSVUSTTUUUTUWWVVXXXXXXVTTTSSSQOPQRRQSSQOMLKLMNRTRTSTPOPOLLKGGGHGIJJJKOQTXZ^``^\UPJJGECAACJPPPTPIILSSPNPW^]_]`_[]aWPRVWUOLGIOMMQUXRIA?NLHQUXPQUYYUMJTY]\ZWWQNIMQPRTTSQPTTUX[YZ]]]XWSONMMNMNPQPRQQPPQQQSRTSTSURQRRSRWWWUXYYYXYYXWVVTSSRRPQSSSTTTSPOONMNORRQPMOLKNKLIHEEFECFGGKKOPSW[adb`]XPKFDCC>BAHNLJIIEEMRONQOU\_efggfgdVLPVTPFB?DKLNQYZNMC8ELMQSUTOMRTRPLOWY\\ZSPRLNV[[UQSPRUXZZ[ZZWWVURNJHOQOOONPPRQPPOOQPPQTRSQRSPQRSUWWWWZZY[YYZYXWVUUSQRROQTUSSSSUSRQPOPPOPOKJIJJIHGDDDCCADEGIIKNPT[aaa_\YSMHCAA@AFHMJGDADGMONNNMQX[_dgeimiUJOSRKGEHKOOUWWQIHEEOQNNPWLCEEIONLKQTVXXTRUSPSYYSNMKPUY]]\[XTTSRQJIHRRQQQOQRUSRPQPMPPQRPQQQRPRRVVVWXZ[ZZZZZYXWWWUTROPOOPQQRRRSUURSSPOONNMIGHGIHDCCBABAADDGGFKLMSX\]]]ZVRNGGCDCFGKLLFDCCFNPPONOQWXX_egjhfPCQUOHFEMNQUV]VNQLFJUZRQPPKBADGJJKHJSTVXTQUXURVZTKJFHPY\_\[WTSSPLHFLSRSSRRTRTSSQPOOPPRPTQOQPPQSVWZZZ[\[YX[ZYYXWWVSQPOLLNOOPPRSUUSTTRRPMKIGDFGGFDBA??AA@DFIIGGGHOUYYZZYXROLKHJIMKIGHGHIJLQTTSTW\]XQPV\`^XMLOIDHIDTVPVNPQNTTTUNEIOD<DEJZZXWPPYYVWVSPPRUXXZRIFBFLTY\[WXTTRPJFGKSTTTSTUSTUTRSPRPPRQROPOOPSTUWY[\[[[ZY[ZXYZWUUSRPLLKKMNNPRRSRTWTTSQNJFCBEHHGDB?>=?>?EJLKHECBIQYZWVXWUQPPOMONIDACHKMRPQUZZ\_ceYLHKTZUWPNJDFEJKYaQGINNJNVZ_O9JWB4=FP\]^YRT^ZYWTQONRVZXWSMHDELPRRUUVURQMGEJKSVUUUSWUWSVTRQQQPQROPROQPRTUVWZYZZZZZZZZYYWVUUROLJKJIJMPQRRRTUTSRPMJGDDGHJHFB@A@AAADHLKJEAAFPZZXUVVUPONONOLGB=AFKNPNPT[_bc`aXOLLWYOPHELNKMTSZaYQUROPPVUSLBMSF;==JXTSSPR[Z[SPPTUWVWYZUNJIGJNMNRUTSRQNIHGJUUVVTWVXXVWTTTQRQRSQQRPOQRSTUXXX[[ZXY[Y[\XWTTSQMIHIIIKOPOQSSSTSSSQNKIFEIKLIFBBABCEECFHKJDDAHR[ZZVWVUPMNNMNLG@9=CJPPNMSW]aaZSROKJUYPNF>KQLQSWXY[[]YTQTWOOJHQPJE=5FXVOPPPY]YONPQSVUTXZTMKHHJKHKPRRQPOOKHHHVUVWXWWXYYWTVTSSRRRQPQQQRSPQSTTWXX[ZZ[ZZYWWUTSRNJIHIKLOQRSQQQQQQSRNLJHIJMOMIDCBCDEFFFHJHEEFJU\]ZXXWSPKMNOQPJ>9:@HOQLHJMOSSPLJJIDDEGHF@DDGIDGJQVXZTSPJNPNKKPKIOOOPY_]UHELNLIEJMPTTUXZTIEGHIHFINPONLNJGGGESWWWWWYWYXZWUVSTSRRPQROSSSQQQQRTVWZZ[[ZYXXVUSRQPKFHIKMORTTSQNMLMOPMLKKKMPPNKGEEDFDFEGHGEGFGOW^]ZWSSTOKNPTTUN@:<@FMOKB?EGIJHIIIEA::?>AA?>AA?>IQPVVOPNBDIEFFEEPWTXV[bcWFADEIHBCLOTUY\\TG?CFFEEHKMKJKKGDFEBSTWVVVXXZYZXYXUTRSQPRRRRQRQOPPQSSWWXXYYYXVUUTRQNKIIJLORTVUSRNJJJLNMMMJMOOOLKHEFGFHFEEFEGHHKPW]\\TPPRMMNTYZXOB;=BFKKJCBEGFHFHED<94637>=@H@@CBPTT[QKLPLKSSMKQOQVRRV\``RADKKLKJFIQTX^a_UG<=@@@DJMLIHJHFEHHEQTUSVWVXYZZYYWWVSTQQQRRPPOMNONOSSVVXYXXXXVUUTSQNNMLLMPSTUVTPLJIJMLKJHIKLMMNJGFFHGHFFEGFGJJOSW[ZWUSTQRMNSWYYPD=?BEHGHFGHEEILK@=740348@DHPEAEHPY^`TNPQPRVXWRXYSRQLU^_bVBDLMMPPMLPSW^a`UG>?@<<CJOOJJJKEGLKKSRRTUWVXYY[YXVXVTRTQQQQPONMKMMORRSVWYXWXVUSTTRQQPNMOQRSUWWTOMIGIKKLIFHHJJJLKGIHIJJHGGIGFHILTZ_ZZWYZXVPPRRQTOHAAAGHMLJJJHILUUD<===CEIMSU[VTX[SZ[SOPTZXPTYWWXYWY[Y]a\\YKELNPPPQSTVTSUVSIIHG?;?IPPMLNMIIPRRSRSTTUVUXVYWYWWWUSSSRPOPNLMJJMOPRSTUWWUSSSRQRRQPPOORRRTVVWTOMHHHJKJIHGFGIKKLJKJKKKIIHIHHGGMS\`[[[_`ZXTROKJKKGDABHKSQJLNKKOXXF>BFMNRVVY[\cihfWWPCNTW_ZOTZUVWVY\^ff`WYZMHMRUSNMUWYSNORSRQOJ>;>FOQPNQOJLSVUQTRRSVUUWWWWWXYUTSRRRQONMKJKKLLNQSSTTTSQPPQOPONPPOPRQPSTSTRQNIIKLKKIGEDFGJKLMMLNLMKLKJHIHINU[^]Z]``[USOLGEHGFB@@FJLKIKNOMQWWF>?BPUWUUWVT_ji`SMJJPURQVZWTWUYb[U[`]VRWRCEPUXVMNUXYRPQTRUTQJ@>BIPTQPQNKNRWUQQSSTTTWVVWVUWXVTRSQRPNMLLHIJHLMOPORPPPOMLLMNOOOPPPPPOOPQRQQONMOPPPLGEEFFIKMOPONOQONMLMKKMOVZ]ZYY\[VNKKHFEFHEC?>CHHGIKNPPRVUF<:=JUVPOSOKW_baQIGHQUPLRWQSYYak_PUZVORXM>BPVVRNRUXYWRNOQRSRJDCJNQUQROMKMPWYSRSSTUUTTUUUVWUTTSRQQPMKKIGIGHKLNMNOOMLIIHHKLMPOQRONMMMLMOPQSSTUVURMHDCDFHJLPUTSTSRONMPPORSVWXUTTVUQGCFCBBEHJKGGILIJNRSRPSTUOHFLMRTRSWRPNKV`[\PJNOOGNYTNKJSVTTMNQOZ`UIJPUWYWUTWZZUQOONPPMKNTSQRSPOPMNRVUSTRTSUSTSUTWUVTUSTPPMMMKIGFGHIHKMLLLLJHFDEGIJKNQSQQOKIHIILNQUVXZZWSMGCACCFHNSWZYVTSQNOQTUVTUTPOMOOPKD@C@@>DIPPNLPOLMSXWQORQVVRRUONYZZYY]NDP\_bWODDMDSh^NEABCNXKELPZcTKNNSY_a[TWZYYWRMJOPSVWZVRPQNQSQSUUSSTTTUSTUTUTTTUTUTRPONLKJEFHFFEGHJKJJIHEDCCEGJMOQRRQMJGDEHJMRWY[\\YTNHDBBCDGOSVZXWWUPNOSVYXVTQOKIMKKJFEDCA@BINQMMMKLMRVVPNOQUQMTWQMRWVWWUQQNNW^UJCFQQVaYLJFIQNIIKPTTZLEIHLW\a`Y[^YXVRNIKPRXZZWSPNORVTRSUVUSVUUUUUUTURTTTSROROMKIIGGHFDEFGHIJHFECDECEHKMOPSSQMIFCCEFJRUY^\][UQJDCABBEJQSVUXWVPOQTVZYYVRPLKJKHKJIHHBBBGLOMMIIJOOUUUTRSSONX\RJKRRVONU]TFQ^QHFFMSTUVVRLS]QCJQQVRNIEGGJUY^`_`^WUVUNHHNSVVWXROMOSUURQTTVTWVTVTUTTUURSSSRQRNJJJIHGGFFFFGHHIGFEDDDDFHKMNPSRQNJFBBFFJOTY[\^[UQLGDBBABGOPRRTUSRRSUX[ZXWUSONKKJKMMKJC??BILKMMKKKNWZ[ZYVRTXXWKEMPSXTZYWXVXYUUSUWXRFIVRGLTRNPQMPOLQXZWROQSV\\WTW[[TNKPURRTTRNJMQRQSQPWUVVWVUVTSTSRSUSSSTROJKJHHHHIGFGHHJIIHGEDFFFHKMMQRPOMIFEDFILPTY\\[[VPLJFCDBBFJLOPNOPSTUX\[[XWWUPNOONNOONMF?>AEJKLQMJJOU[`^\VUX^VPIELPV[]]TIWec`a_ch`_O<>EH>CLMUXUOMMHThjh]POLKSTTV]a_[RORSQQRQTNGJKLMLPQYVUUUWWVVSUUTVUTSRPPOLKJJIJJIJHJKJLKKJJHFGGGHJKLORQNLHFHGHJMQUY]]ZZWRLJHFCDDGHLLLKKOQVYY]ZY[YXUQONQQOONPPKEACHJIJQOKPSUY_[WV[XZUNLKKN]``_QKVZeplf^ZURKBHID@>@FQTPLMMKXfgg`TOLJMPSX`b`WONPSTTRRTRMIHHHIPSWWVUVVVWXUWVTTSSSRQPNMMKIHIIJKKKLNONMNKKIHIIJJKNOPPLJJIGIKMORWY[]]ZXTMKIHFFHJKLJGIIMQVWVWVXYXXTPOMORQNORSPLFGJIHMQSQTVVXYVUX\VSPNOPHF[a\_URPH`tml\OMHEBJTMD:4APNGHJNRZc`\XQOOONPQW__]UOLNRXXSRTUSMJHGLRSW