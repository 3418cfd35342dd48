P5
200 100
255
SUVXYYVXYYVTSSQPOOMKJLKKLNONPPNOLOMLLPPNMLKHIJIKHIGJJJKOQSWVXYYVTSPQRURURQQQTUXRLIFCC@??FLQRTTXXVNMNQNPQPOPW\ZVPMUYXUQPQSURVWZ^^VJG@DMHBG=@FK`fW\C?@G<=ER]WRUVV^_Y^[YSMQRUY]]UQKPVXTRNKNKGFGEBACHOWVTRMHSUWWWYXYWXUTSROPMNNJMLLMMNNPPNOONLKLNLONMKJIIKJHJHEGHIKMRWX[[[XXXUTQTUTSSRSSUWXSNHEECBA?GQSVTVYXSMKJLONOQRUYZXYQLUZXYZXXXSQPQW[VSGDCGMPFI=?JH^db]<AGF;;DNVYMQZXY[UWYVNOSUYZZZTNKNRWRQTRQNIJHECDDIOTSRNMKPSSVUXWWWUWVSPNNNNONNNJLLMOPNONLIHIJJLNNLLKIHLJJIIHDGGIKQUY[[\\ZZWSSRQQTSTSWXZYSOIECCDCCHQUUUVSTOLMMNPPMOVYWTQUSNRW[`cc`]YSMPMPNPJKRURLPMGJPRWZTUSOF>EGDHPKQT\YXTFMLNQUZZ^WSPJFFMUXQPTUWVUQNJFGGILPTROONRTTVXXWWUUUSQPPNNNOQLNNNMLOOMLKJKJIIJLLMMLKKKMMLJGGECFEKRVX\Z^]^ZXWSURPQQRUUZ[[TNIFEEFEDJMTVVUTPKKIKMQSNPWXXROOOPST^bfc^\ZUONNRROIMTSTQXUGGPMMPQVWVE@HEGORINRUTWQKJHNSW]^ZTQNCCDLXXTSXXYZYTNKIHGJKPVTUPQSSVTSVVUVUTTRPNOONOPONNONOMPNNNMJIHKJMLMLMLKJLMLKGFDDEEIOQV[[]^[[YVUTSRRQRRVX[ZXNJGHGGDEIMQUVRPKIJKLNQRMPVWTQNKKLPU]`db\\YXXSRRSQORRQY]X\FKVY[VLUINKLQOMLKLGONQZVPPEIXZYXXUVPGCFLX[WX\YVVWQNIIJFJMQTUTSRSTTVUVTUVSSPOQONOMPOPMMNOQRPROOKJHIJLMMOLOMMMNNLJHFDDCFHJORVVZYZZWWUUSTPONPSU[[YSONNNIJFJQSVSRMKLMNPSRRSSWUSQNOJIMS[[_`\\[YYWROLJNROOWbX[KLWZYZROHOILRNIMOLIKOO[WPTLKWXTVYTVULIIOWXWVXXUUUPNNNJIMPWYWUVTUTVTSTSPRQPOOONOOOPPQOQPQRTTUSTNLKLJLLONNONMNOOMMJFGEDEFIKNRUUWWXWVVVRSRRNNORWZXXUWWSMLJNTYYWQMLMPUUVRQTXZVPPVTNKFITRRUYWSPINTSPNNQNNYXX[ZUUVPLPO^][UNY]_VROV[Z\ZXWUTWXVUXX\WNKONQRNPRVXXUVUUSNMRW[]YXXWTSSTSQRROQQNOLMOOOPPPPQRTTVYYVTPOKLMJNOQROOMOQOMLKHGGFFDEIKMQQSUTUSRTVVSQOMORWZ[YZYYVRMLNTZ]YRNMMRWZWUSUZZVQSYXUOJIQPJOSTOLLMRWSTUURW]Y_YPUYWONSPbZ[US^ceSPMU^\`^`]YTSUXVTVYUPPOOLLKMPRUWXYXYVTRWY[\YWUVUTTSSRQPPMNNNNMNNPONRQRSTXYZYYWTSQMLMMPNOOOOONPPMKIIGEFHFGIJKLMOQORTTTUSRNNOPUVWYXXXVRKJLUX[VSOKMRVVVXTSSVUVUXY\XMIMNKONMKLKLMOIMMT[caei^FLMQMBMYX]dfbgd]PTLS\]W[^Y\WUTSRSTQRV[TMNOLMPSTV[[[\WUXWWYYXUUTVTRRQQQOMMNMLNKJOMPOPSRTUVZZZ[XWSROMNNNNNOMONOPQNLKGHJHFFEEHFIHLLMQORRTPQNOOQSTSSTUVTPLIMSXYYSOJNRWVVXVRPPQRUTX\[PLLLMOOOHJMHDJHKKP\ZW`d[NGRQCFQYY]a\\__TOSJTWX]^\ZZZWTTTTTQS[]XORROQUWX[[YYWXXZ\YYXWVUTUTSQPMOLNNJJHKIKMLNOOQSTVZZZZ\XWURNOMMKLKLNMNOPONMKLIIGGFEEEEEEGHJMOOPNLLMMPOPPNQNPPPMLKOTYWVTLLOUXXZ[[WPNPPORSVVQMLNQSTRJJKFINORIJFDGJTQTTQVHPVSgj`VUUVYTNONOM`d_beaXUUWUSSV``WVXVTUWZ\\[YTVXZYZYXVTTTTVRQNOMNMJKJIGIGIJLLLMMOSSUWZYYXWWTQOLLKLIMKNNNMOMNMNJJIIFDDFEEEFGIIMLLIKKNPNNMNMMKOLNLLLPTXWTRPORUXZ^[ZQOLLOOOORQMMOOUVWTLIFKKHLSNJHJKIOOZQRTFLNSbk[QPVSXSNOTRR^b`cf`VTSTQRYZ_aZWWWVWV[^]YSRRVYXVXXUSSRUTPPNNKJLJJGHFFGHIIKMLNMPTTUWXVWVUSPPNLKIJJKJJLMNNMNOKLKIKIGHGEGBFHJKJKIGKLQQPPNOOMNMOMLNPUSQRSQOQVZ]]ZURMKKNQQQQNHJQV\]YTQNJJJHJNHJI@CMNP\[FE?GIDUa_QYWXUWVPZ[b_Z]_^_ZZTQPRY`dc]WSQQUX\^[TSSVZYXUWYURSPTPPLMJIIIHFEGEDEEGHJJLLMNPSRUSTTSSQRMOLLJHGJIKKMNNMOQNNMMMMLNLJGGGIIKKKHJKOPRTRTUSTUTQMNOQPOOQSRPQW[^_\XSPLKMONLOMKMSV[_UUVPNLGKMLLJH@ILIHUYNH>@HEZ`^[a^_^Z_X[[_VX]abaZTOORSW_fc\[SPLOW``[RQRVVUTSUUTSONMNNLJIIGFFEDBCDDEEFGGJLLLMNQPQOPRRQPNNMJIHHHGIJJLMNNOQPPPRSSRSOOKJHKKKIIKMRUVVVVXY[YWSNOPPNJJLOOPQZ`a_a_[WPMLKGHJNQVVSSTTUVSZXQTWXPRJKXXLO]YUUBANKUXQMPSX[Y^[[TRLR\_[VJGDJRVW\c^WSSMJOY`_XRNSROMMPTUSPLJJOKKIJGGEDCBCBBBBEFEFGIKIIKLKMNMNQOPNLLKGGIGHHIKKLNOPRPSTVVWZVTQNMLJKHGGLOUWXYY[\^^^^XSRPONJIIJKKNX^cd`a^YSQNLGFLPZ\YSPOQTV\WXTUYYQPIGSSQR^\^UGAUXZWLKRRZV[_]SMHKQ\ZWPEGDIPPQW^\YVSLHQZ\[TNNONKJINQPQNHGINNLIHFFDEDBBBBA@ADEGJHJKJJIJIMLLNLNOLKKIHGGFIIJKKLNNQQSVXY[XXUPNLMKLIHHJOSWZZY^^]`aaYTSSPMNLLHFHMUZ\``a[XSPQQKKLR`c^VNOSSY[TLPWUVXSIFMRNK`ffVPKYSWSNGOTVWZUXWMJJNRSSOHMKIGIKV^b_]TMNSXXVPKKMLKLJNRQNIGEJMMKJGHEEFCCCDCCCDFDFGJIJIJJKIMLMMMKJKHJHHIIKIIHIJKNMLQSUWZZZWUQOLKKIHDDFIRVX]]^^^_`^\WQSPONMJGDCHOTVXYYZXPONNNLKR_b_ZONMPWXOOQUVUWSQLIQKU^b]UNMPYPSGOQYVUVSPTFDDHPROPMOLGIKQYafecZRSTWXVSKFHNPNNOPOOKHHHLNMMJJHFFEBCDDCCDEDGGJJJJHKIMJLMKOKLJKHGIKLKJJJIILIKMORTWXYZXSQMIHHFBAACGMTXX]]`]\\\YVSQNPOOLFCCELQPRQVUUNJKKLLLPWZ`YNKOQRTTUQMRSVS`_U[OSV[WVHEQUOWKPceccZZYZNGDIPRTSNNJJNPV\^bge_XZ\]]]ZKEEKNOQTRNOMMMJPPOPLMKHGFFFDCBEDCDFJJILJJILKLLLNLJIJHHGJKMMMLKIHJJJJNPTVXXWVSRKIHEEC@@@GLRUXZa_]Z[ZXTRPNNMNMIEDGMPPLOQUUNIHIMMOPTU\YRMRQPPTWPMPT[Xa`Z]MLVO[UJPWLRPNTaf]]][WWQKGGU[XVQLFHPVYZ\^dea^^_ba`ULEGHLNPSOMPPPMKPNRPPMMMLIJGFEDEDFEHFILLJOMKLLOLMNJIKIHHJJNNPMKKHHHIKMOTSWYXWVONJHFCCDBGJOQSXZ\\ZXVUUROONLLLKIFDHOSRPONRRMHGHPRPRVXYWUVVVQNTWIMPSX[_[LXXMJLNLZ]SJPWYZadaePNLKPVSR]b]\WQNJOTUY]_cb_\\]_[ZUJIJLKPQNNQQONNNRRQRRQQOOKJIFEEFEFHGJJJLOLNMMPPMQNNJIJHHIMNPONJLHJHHKNPUVXXWWUSNLHFFFGHKORTVVXY[WSRRQOOLJKHIHIIIOVYYUPNNNIHHJPUUTWXTTXYZYQNSSLNUVYY]]MM[ZQNMO]XMRUPT\Z]j]LLOVU[WPZ^YXSPLOTTTY^aba\XYZXSTNMLOPPQQPQQPPPLLSUSUTTSSOMMJIIHFFGGIJLMNLJNPNPQNNMKMJIHJKLOQPOMJJHIJNMPQUVYYVUTQMJIIKLPQQQSTWVVURLKJMNLLIHDDFFJNV\^\YPKMLJDGINSUWXXSV]][UNLQQRLMJU\cfSN\]^]\[^h^ZSLMFIAUWNRZ`RVUOLOC?CHNTYWTY^ecaWQTRMIIJORTWVUUTUVSQLKKVTVXXTTURQMJKIFHGIIIJLLNMNNOPPPQOPMMJJGIKNOPRONLKKLNMQQSTUXXWVSQOMJLPRUTVVSRTVUSMHGHKLQMIEB?BEKRZ`b`YRMKLFFGKNQTVUSRV[]_WQLNNOKNNYb_\YR[`gh^]ci\WSQONH@HMJQY]QWYQGB:;@BKRX[UW^cc_UPPLHFEHQVWZYXXWZ\XSMJKUUVVWUUTSOOMJIHHFIJIMMNMOONOPPQQPMMMIIIJKNNQPQONMKMMPQSRTTXWUVUSOMLMPRTXWVSQQTUROIFGJOOPJD@?AELSWZ[_WRMOPNJLOOOPSQPQW^b_XOOPPEIOU^\XYaeacjhVWccV^PPKGKL><PV\`YYRPIBCADEGLRTSV[]\XQMMNDDEJQXXZ[]Z\``[SMLMVTVUWXUSRQMMJILJMJKMMOOQNNPQRQQPPNKKHIFJINNPQQQONMONMNONRSWYVYVUQPPQRUXYZWTUTTVTOKHFKOPNJEBAAGJOPRTURQMQRRQPRRRSTNOSY_`\VRPSOEHNQX^ZT`f``djRP\YVVXTOGLJ@=NPS\b\OIIFIFHHCERUVRY]YULKLKBBDHOX[]]^]__^[TONRSSVVTSTPPPOKJKKJMMNOPQQOPPPOQPROMMKGIIIGGLPQRQQPONPNMKNMNPTVVYXWURRSRVVXZ[YWVUUUQNGEIKMMIECEFHIKILMNPQMLOOUSVTTXWQSY\WXYROOSRCB?EQWecOKVYbjYXUXkgOC=8?:HHNOKJ\_ONYXWXWODJYZUSZ``ZMJKI>:AIPX[][[__^[WQNQSRSSQRRQRPPOLMMMLOPQQQPQPQOPPOPOONLHEFEEHKLNORQPONLKNMKHIJOPTWWYYXUSTVTUWYY[ZYXWVPLHEFJNMJEFIJHIJKLLKNPOKJPUUURSWXTV\XWXTQMNORGA>=OVeeLISYdid]YYcbIEA?87GLNOMGY\MMWXX[WRKO^^XX^cb\OKLD@:>EOX\XVZZ\YWUPPPUPPRPORPPOOMMNKNNOPSTSRRQONOMPOPOMLJFFDGFGKMNNPPPMLKLIGFGJNPSTVWZWYVUUTSSWWYZ[XVURKJGIMNLJGHKKIKILJKLMPPKHMRSNNRW[[ZTQRRSROPLF?A;7LXd`ZWNKTXf][\ecGGDMD8MOJOQPPVTSNRRQMMJQ]]ZX^`_YMGJE><<DNX^YVTUYURQONQSPPNNLNNNMKMMNMNONSRSTSSQPOOOPPOQPLKHFDEFGJKMLMLMNIKJHCEEHKNPUUUUXSQSQSPPRRWXXZUUPONNPQSQMMLLKNNPNQOQQUTRMPNKJILNW[VQOPQTUSPNJCF=;P[_c[ZTQX_]`^\kbRHERDFIOROUVXUSSMPQROMQS][YX[]^XNLNLEAAENZ_[TPTTRSSQNMPNNKJIKKKMKNNKMNNQSSUUTSQQPOPPQSPPMLIIGEHGJILKKJJKJIGFECDEKNNQSTRSPQPOMKKKORSVTVRSUUWXYYXUPMLNOQRWXZXXWVUUNHFBDDGIROPPLJPROTUSQWRMTQTW_YXWYaUKPSID\Y]aMNRZQNSQWQPLEGGQZY[]ZWVY`_`[VWXUOMIMS^`[QORVXUQPLLLKKIHJGIJJJNKMMPPRSRURTTRRPQOQSTSSNNKIIJGJHLKJHFHIIHGEDACCJLMOQQONONMJHIIIKKNRRRRUU[\^_^^ZVSQOQQTX[^_[WUZXOH?=BECGORTOIKLMNRTVT\XPTWTPW[\___TPKNAE^UXZKNTTOPOOOVRKFHMPYX[\[XZZac`^]_d`WUTTW\]YRQQUTTQOLIKIHIIGHGHJILLLMONOOSTSSTQQPQQTTUWSRONNLMKJJIJHHHIHHJGDE@@DHJMMPNNMKKJIGHFHJJKONPRRWY\^`cb\YVUSTSU[]c_[VUWTNIDCFHGIOXSQMIGHNQZ[YZTLX\ZZ]b^]^YZPECTTXTOOLJX[V]WTUZUOKQPMNTWZ__[[]a_`agie^\XYXYZWUSRVVRPOKHLIHFFGEHFIJKHKLMMOOQSRTSRRRRSTUXUTUTRPQNMKJJIFHGEHHIGEA>@BGHLLONMMKJIFGGIFGGIKMNMOTWX[`a_^[ZWSTUX[__^ZURSRLIGILJGGOWTRPLGHNX_[XZRN_YZX\_ZXZ`YUMHTVXSHIIOZ[TS[YUZZSKOTNPQUT^^ZWYZ`a]ac_]]][YVTXXWWUOKHKJKMHIHDEGIHIKJJLLMNMNMPQSRROPQTVVWVVUUTUSQONMLJIHHIIIJHCD@A@EFILMONLMJHHIGHHJJILMLNOPRWW\]`_^^\YXX[^a`]YTQPPMHIKMKKGMTQPSRQRSXYUSXLL_cfcUWY\__VXXSZMNWVTXRONUW[\LL[VJIPOTPPQWWYYVZ^]WUTSVY^^]YYZ[]^WLBBEIKNIHGIHGFHIJJKKJLMMMMOQRPORSQVWWWWVUUSSUTQPMLKJIIJKJKHEAB??BDFKJONMLJIIIGKLLJJJKKKNOTSXZ]_abd`\YZ]`^^^XSNOQJFGINNJJLLMNRVWWQNNSRPOL[`aeZRZZ_a[UWNONUV[]ZZRR^]Y[MN]ZMQQSVNHMSVWY]`_\VROOW]`a^[X[_baWH=>CGMQJIGKIKHKLLJKNLMMNNMOPOQQOSSVVWWYUUVVUTTRQNMMMLLOLKJIGDCAACEEGKLNMMMMJLJLMMLLKJJNNQRTVZ\]bddc^WY\^]\]ZQMOPMEAELNIHJKMQY[^WPIILMKXW[`cd[ZWZSVWQVXTVdhhc[^ZYTP]]XV_`XTRSULHNWZZ^ef_[ZWUYZ__`[WTWZa`VG><DINOIKJLLLLKLLMMPMOMOONMMNLOPTUWWXXUUTTTUSTRRSNPNPOPMLIHGDBBACEFHJJMNNMKKLMNLMKKLJLMNORPTSW[_`ca^ZVYZY[\\SLOQPJEGNOLJKHHLPURURPJIMMZ_VY_][[]^]ZNR`cWV^gjgWTT[LMZ[UZ_^VUTQTOJOYWW\bb\ZYZ\_[]]\WPMPW`]THCCFMLNKKMONOLPOOQPQPPQLLMLKMNOQUVWWWYWWSSQQSSQQQQRRRRROMHHGGEECCFEDGIJMNOPONMPOLKJIKNNOMNMOPTW[\\]YZVWZ\\\YSMLQTQNNPRNNFA;?A@;BUXSTTY^[HEHIGEHQZ\he]ZY]bjW\[XbaRSUTSNYZXSYVTMFLURPRVWVVWY[`_\[WNHFLW[YSJIKJJIKMMNNPPPRSSRRTRQPOMNJKLMOQRVWZYZWUSSPMOOPQRSTSUTRPMJIHFEDDEFEGFGIILPNMQPQRLKHIMLMMLJJLOPSUVYYXYXY[[[\YQJJPVWWVUVSOE>99984;NTRQTX\XC?GC?@IK_]bga]\\i\XS^\\[SSTQMNVSORVSOKEKRQNMNPSTVXZ]^\[VMIHIRYUQKMQPJHGNONPSSRTTTUUUTTSQOJKJJLNNPTWYXZUVSOMOOOPQPSSSTTQNLJHGEFEFEFDDFFFKKLNONORPNIJJKKJIFEGJLLLPRSTVWVWXZZWVSOLNUZ\\][ZTE;:;:<=@ILRPOOYU@BCAMKBHSYYZgc_d^Ycbhhg_NHQSU\VKMQJIHFOURTQPJJLQYYYYYZ\XPKJNUWUPOOONKJHNMPQTTSUUWXUVVTSOLLIIIJMLRTWVWYWVUPOMLONNQQQSSUSPMJJGEGFDGHIEGHLIKKMMNQPPKKKIIHHGDDGHKLJKMORSQSTVUVRQQPMOUVZ\YXZUD=?>?ADHKLOQOOXP@9;8KHGJOQSSfcee[^cccel_LGRSWVQJLSMLHISVPRQQKFHPYZXYXXXWROMMOPOLLLLKHKMMQPSRUTUUWXWXVTSQLNKJKKKOPQUVWXXVSQPNNLPLOQNPRPPOLKIHFFEFGJGIIJJKKKKIMPQPNIIJJHHDBEDEILKKKPNLLKMLLNLJMONPSWYXUTXXOFDEGHMLGFIOQJLJ?;B?D@IQWSPSheljh^a`VT]]WSWVRTUPPVZYKGKNOSVSIFFLR[^YVTRQOPONNJHHHHFHKNPOPRRTTVWWVWXXXTPPNLJJIJLLPRTSVWVXURQOPNMLLMLLMMOOOMKKGFEHJKLLLKLLLLKLMNPOMJHIHHFECCEEIKKKMMKKIIHIHGHEIJMRUYYXTVXYPNIKOLLMIJGKOMLG95?AEGSRWZSRc\fcf_X\VUYWUM[^X\[YPU^VPJJKOPVUKFEIS[^ZUSPKKPPMJGEEHGEMKPTNPRTRVWXYWZYXWTSRPMJLIIMLNQSTSUVSTRPQPQQMNMKKKKONNOPKKFGHHKIMJLMMNKMJNOOOMIHGFFEEEEFJOQPRPQQOLJJHFBDCBDGKTY\[YY\[TPNORQGFKNJNWQKJ86=CTVQOZ\TTge^[[[VUY]PLJMQW_^daZ[XSKFGFFNSRMKFHX]YVTROKKOOOJIIHKLKMNMRLOQSTVWWYYYXWVTSOOMLKJKMMMMRPPQSRTRRPSPPNNMKHJKKNPSTPMJIHKKMOMMMNMNJJKOOOLHFEFDFHKLOSUYXUTUTTOLHFCCDECEDINTZYXX[[SLHMQOFGGIDFRNEEB<>=SPNK[^TQlc`ZZYOURZMOFHLNTW^dXXWTNHEFHOVUPNGJVXUPQTQQOOOOKILMSWURRPONOQQRTWWWWXYYWVUQONKLMKLLMNMMNOOQQQTRQRRQPLKHJJJPRSUTRNLJLLMONNNNKLKJKLNOJGDEBEFJPUYZ\``]XWXUNGFDDDCGFIHGJNUXYXUSOJKLHDBB<:79CICIWTOQMRJNORLUVPMJHEIKPQLQIDKONOUYSPQPOMIGMSVVTUPNTSLOUXXVQQPPMMNQX^^\USOLMOQPTVWWVYYXXVSRQNMLJLMOKKKKHKLLPOQRTTSSOLLHJINNSXXVWROMNLMOMNPNMNJJLLNMKHDDEDHNUY_^aed`[YXTLGFBCCCGKKHGGLQUTTONMILLDBHE;78<BCEK\\XPJKQMRVXWNSJH@E@GWQNPEFJVSOSSQPMJLOHJOQNOSUQPUUQPW\]ZSORSOMOU_df`ZUSKLNOPRSVWXZYXYURQQNKMJLMOLKKIHHLKNRRTWUSQPMJHGIONUVYYYTQQQNNNNMMMLIHHILKKKIFGGDIOV[]`cdc_]YWRNIFCDFCDGJHGILLNLKIJMOKJHKQN?8?=9>HMXX[SPOJJKGPW]b^WEINHSNNJ?AEHIMIHKRQONLOPOPIIPQQQTWWWW\\WOONQRTVZ`eedZVVIKNMQRTTXYWZZXVTRQMLMNLMLIKHIGHHKNOTWWWVSQKHIIGMRVY[YXVVSQPOLNKLKJIHHIJHHFGFEEEGNVY]_aa`\YUQMIIEGCCDCEEGFJLLJKJHJOQLKJLSPA;@B:;FIYZ\^ZUMNDAMNWZTSIJKMRKOG?>BGKRGDLQXXRLPSQRNLPTRSYVVTVXVSPQPRSW[^`bca[[ZHIKKMPRSVUWWWTTSOMLLKNMNMJKJHFIIKOQUVXWUQQMFFEGMQVZYYXVWURPNMKKIHGFFEEEFEEEFECCDMSWXX\\\YSQMLIKHDA==>>CFJOQOLRQKLQTTOLNPQIC?<86?ASVTOMRLRXOXSXWQ[RLQUJKMLGJDIEGDGV]ad_Z^ZXYTRV]]`XSMMOQSSTPTUV\^_`a`_^^]IJJMMOPSTUWWWVTQOMLKLLMMNLIJHHHKJQTUWWZVRLKGEEFMOTZ\[YVUSQPKKIJIHHGECBBAACACCBDDHOWYYYVXTPONLLLJE@;;=?CFNTVUNTTPRTUPQJIPQNFC?9;<AMTVTPTLUYPXXVWW[MRRKKCCKMMHCCA>H_aa_\\a__ZSV[]^a_WOLLOOTUSUWZ_aa^]]_acaGHIJLOOPSSTUTRSQOLLKJKNNLLKIJJILNQRUVWYUPLIDDEHJPUW[XYWUROOLLLKIHGEDCA?>A@@?@CCELNTVVVTSQNMLNNMGCB<;=AGINUWXTSQNPTQONKHMQUQJI?:@HY]c]QRR_`\]cV^d]IGMPTQKOUYRB=:;A\_XWVWWUWUSUZWYXXUMMPPLSSVW\]aa`]\X]bd`GHIHJLNNNQRRPSRPLMKKLMKMMOJKIILNMQWVXZWURKGEDDHKQVUZXVSRSNMLJJLKJHHFCAABC@CCCFHJKMPQQROQONIKMMMIHDEEFIMQQVZWURMOPRRNONPTTUVQQFAIKUZ^VKKPW^efXU]Z]MNTKSQOTR[JF???DZ_XXZRORUWTUVTSQROKMLNNOQSV[\^_]YWWZ]`[FHHGIKKNLONQNQPNMJKJJJKJLLJIIKLNQRRVXWWUPLFFDGIKNSVXVTRQMMLLJLNKLKJHFEDECCCCFIMMNKKKKLKLKIHIIIIJKMNRTRRTX[ZVRMKPPMMLOPRPU__^[WYZVMQQRHEPNKSZSDEJSMOXX[YQVTK;@A<8>JMLPOMHMV\`ZSNLNJIGGJLONLOQW[[[XXURTWVSEGGIGJILJNLMMLLMKKJIKIKJKILJJLMLRSVUWXYSPOJFFFIKPTWUVSPMMKKIKMLMLKLIIHHFHFEEHKQPPJGFFJJHFEFDCEHJOTVZ[WXXX[ZWPNNSSONKOTSPVab`^]\\YOMONKGMPKRXZHBPMNOLKWWPSQI87A;5<FCEGGIHLV]`[RNONLKHHIMOQNOQQRTVUSQQRTSNGHHIGKHJIKJKLLLLKKJKJLKJIHIJIJMQPSUVWVWTQKHFFFJKPRUVUPQLJKIHJHIJLLKKIIFGJIKILPTUOJFDEEDEEFCDCCFHNU[]\ZXYVUUXXVRTUTONMVVTYdec``]TRQPNFDBMQSPLOJDIAFLABHEWR?A:;A>?BQOIGJKDHW\Z\SSSPOPPMNRTSTPQMNRSVUTRTUSPGGHHFGIHHHJLJMLIKIJJKKLKIGJKJKLOPPTWVWWTQLJIHHJKPSVTROLJJHIIHJILIJIHIGFHKMNMPQRSOJGDEEEDCCDDCBEHNW[]][[ZWSXZZWQQTWRNRYXXZadaa^_XNLIJKIGSUMKFEMID@EJJFJMXO?;>;<=A?ILIEMLFIZ\[]YYYWRRROPRUWWUSQQTTUUURTYWTGHHHGFFFGHHIJLJHLKIJJJHIHHGJIMNQQRUVVYWUQMKJIGFKMPSSPNJHGHHIHIFHHHIIHHFFJNQTRPONKHFDEEA@BEGGCADFKTWZ^`_]Z[[\ZSMNPWVPR[[UW[^c\TUNGKJNNHKTO:=C=IFIDMOZQLHHIC9@EPKLJEEPLKMNP\_bace`\USPLPQVYX[[WTUVVURRQVXXIIHGFGGEGHKKKJKLKKKKJJIGHHIJKKNPQRSUUVVSQMLGHFGIJNOQOMIGEHHJIIHIHFGGFEGFJPSTSRONKFBFGDDAEGHGEFCCGNSW[^a`^`^]VOMKOTTRR^_XU[bebONJCKOSPLGLN=9CDPILMKRZ[QQKH@7@HSPNJJKLJFJRWZ^]cihea]VPOPQTVXWXYUSVURPNQVZ[JJHGHHFIGHJIIJKLIJJHKIJJJLJMLMLNQQSUUWUSPKJHEEFGIPOQOKIGIHKIJLLLKIGDEEGHLOTUUSPLIFDHFHFGEIIJGGGCEKNPTY^aba`]WMHMPSTPR]^[\flheQHDGJLVQJGJE>EKJ]^VSLGUOSTUND;DFUYRLMK?@GKO\_a[_fjef`VQOTTRPSTWUSSWUSRNNSWXJKIIGGIIIIIJLJMLKJJJIIJIKKKNOOPQOPRRSTRPNLIFEDEEILLONKIFILPNPOQNPKIHGGGIMPRTWUSPKGEFHHGIHKMMKLLKMLMOSRU]a`a^YSNNSVSPSZ]Z\bafaPGCFQSURNJEE;?DR\XTUNEPSQPRPIGFKVUOJLI@=CKLU]]TYafcc_XSUXYSQRSUUTVXWROPMOQSKJKJJIGIJIJJKLHLLLIJJJLJMMMOOPQOQPRQQROOLHFDACDGIJMPOLIJKRRVVWWTROLJJHIJNQTVVUUQLKFHIIKKLMNLNPTVUTRTSSTX[^^[WUSQQUUUXWSPUY\ebUMDHSVXTQR_\SXYcYRORHBMP>B6?JOZ]SOYWQNFDEIAEPQLR]_`^[XX\]]YWTTWXVZ_^YQOJIJLLKKKIHKIIHKMLMLNMKLKKMLNOPOPQQPPOPOOPPNKJGEDBCDFJKMOONLNNTVX\[YVTQOMKJIJLRUTVXUTOJGIIKOOPNOLOSYY[XWVWSRRXYZXSTSPPRUYYWSOOVU^^SLFLVYVTUVabYUZ_UYXPACEK>=9<IPWUJQTXOPOJJDADLONOY\\]YV[][[YWUUWX]cdcXUPIEDILJLKIKJIIJJKMMJLMLKJKLMONOQQTRQQPPPOMLKLJFDCDCFFILOROOMLQRX]\][YTRNPMLKMQSWWVZWSQLEGIMOPRNKLLSZ[\\ZZURQRUVUVNLOQUUTXYWXNOYYXUNJJMX[SX]SNTZYRNMSYTTVFCA:GKOXSQOKMNKNVVNGBINTU[[ZXWYZWYVUVTVVUX\acaXROJEDILMKKLKKJJILLKMMMMNLKKLNLNNOTRRQOQPOMKKKKGFDFDECGJLOSPPPNRTY\_\\VUQPOONPOTUWXWWYUROJHLMNOPOLKLSW[YWXWSQQSSVXVQOQTTVVYX[YOQW^ZUQLHJX_XVb[LOTPNNLKSLQWHCF9DLXXXWOMLGIMVWPHGLPTWWYVURVXWXQMNSTY[^^bb\UONHCDGLKMLLMKLMJMMNOMLMMNLLLMMMPPSRTTSRPMMLKKIGFDCCEGFINPPPMLNRTXY\\XURPRQTUUTWXYYYWXVRNKLLNNOOQQOPPXXVVTRQPQX[ZYXTWYXUYYWWURMPY\b[TOMMRVT[a\NQRRVPTX^[FBOULDHPNHUOCCLNVRLMNHOTOOOQQMMNTVYYQKHKX]`bbabZRMHEACELMLMNMLLKLNNNPNNMNMKLLMNOORSTSTQPPNMKJJGHGFFFDHHJOQPNNNNOSWXZYTTSQPUWYZYY[[YXXYVRNNLLOMOQRUSSTVXXTQMMOVZYWWVV[][YWZXTLLNQ[^^`RMLNQSYZ^WQIP\WPUW[Z?AOUEDMKLMXREGRSWNGGKNUTONOOKHGKNW[\SKHM[deecc_[PIEB?BDKMNMNNNNPNMQPOOQPOMLKNONNPQSRTSRPMMLLJIGFHGFHDJJLNNNLLONRSVYVVTQOQUVXZZY\Y[YXXWVSOMLMNONSUVVWXVVUPOMMRXZYTUVWZ^]ZVXVSJGKR^aXYOOTVWTUSTSOOX\[WY]X\LFCFKORSVSURURFLJCAHTVVRQPNILKGKOW^]PNHP]dc`]]^ZPHDBCEIKMPNQPQOPOPQPQRSPPOMMOOMOQSSUSTTPOOMLIIFGFHEIFHJKLNOQONQQWWWVSPMORUXZ[ZZVZWVVY\YSPKJJILOOTVXWSTQRNNNMPWXWQQWYY]]ZTUVRKLKL]aVSKKUXVRPQPNKTWSXVVZZ_LECHHHJPNRSLRQHKHFDITXWRROKHKLHGOUXXRKOUaefcZZ]YRIHFHILLOPQQPSPRQQRQRRSQORPPPPPRRSRSUURPOPMMHFGFGHIGKKJJMMMNNOPSWXVTQOMQRV[[[ZVWSSTTZ]\WPJEFGJJNQUTUROMNLMNNOPSQNRV\YZXUPQRUQTMJSZXVQQSUVQMPTYTZGCRORTWYRPJFKNDFILMHQWWTVVUTX\a[OJGHHGABHPRQPPTW`ggaYXZZTLJLOQRMOQQSTRSRTRRPRSRTRRRRSSUSSUTSSRSQPONKIHIFHFJIJLMLMONMPNRRUUXSPQPQUW[\ZYWSSPRV[_^XOHFDBCHNOPRTNIKLJLKLMNOQLNRX[RQOMKOUXXKLQVZZXWVRTRKKOV\T>DNKTXWOY[EHHNILFJFLVY\UVVZW[_d_NJKJFC?AHLLLNPSY_ddbZVWWQNLOQVWLNSPRSSSRSTTSRTTUSRQSTTUUVVTTTUUSSPOKLIGGIJLLHKLLMNNMMOPRUVWURRRRVYZYZXSSOQTT]\]YOHCBDEINRRQNMJJKHHGIMNNNLLOOQRMPLMNS[YORYYab_`YSUTTUPU]TAEJNYW^YZUROLJIQNGOR]YZYQS\^]UVTKKOK?;=DJMKJMQUZ_`_ZXXVTQNNSSWVNPPPTTTRRUSSSSRTTSUVTUWVWVVSUTTVSRQOMLLKKKMKJKKLKMNOMMNNPRRSTTSSTW\\ZVTTQQQRTWZYTPJFDDGLOQSQNMNMKJFEJMNMJJIKOQUWTTSRW]ZOMWZ`^[`XYTRTZTQ^UG>PIVU[^YSSONJGIQKVZ^\[WOPVYXXPQKNSP@<>AGLHELSUW^\ZXWXYXTRQTWXYLNROSTTRQRSSRTSVWTUVVWXXXXUUVUTUVSTPMNLKMNNNMKKJKLNNNNLLOOQRUTSSVX[ZXUSRPPPQTWUVRNIHGILOTSTSSSQNKEDJLJMIJGGILU^`_\ZY[ZUQNNQZYVRV]^]Z\PPYSLDJDPPMWIJADDIF?P\_\ZQNTOOORVQOPOMSQFC??GHEDKQQTWXWVX[]]ZUUVXYVMPOPQSOSQPRQRUUUVWTVVWXWWUWVTTVVTTTQQQOOPPOPMMKJJNNNONNMJLLPPQRTVZ[ZXSQOPOOPPTRSOOIHILQTVVXTVXVOJGHHLIGFIGIJOYcba\[X[WTRSNLXYRNR]gcabMJXQPFGFPRTTKDJKHFBERXYTXPNQLPRWYQNMPPRQFC?AGLFDJORSVVUUZ]^_[YWYYZ[LMNOPQQRPPSQTTTVUTTVVVVXUVVVWUVVWUTTRSRRRQSPOMNKNMPQQNMLJKKKNPQUVYZYWSPMOOOONMMNMPKKKPUVWYXYZZWRLJIJHIFDGLNPW_a\XURSTYVRXUQW[SKP]``b[RS[QOLMGJNTOJGC@IFEIVXX]e]Z[RRU[WOPVVSRMD?ADNOKILQPVUXX\__a^[WWWY\YKLLNOPRPOPPRRSSTVVUUUUUUVSWUXUVWWWWWVXWUTSSSPPNPPPROQSONLKJJKNQSTVTURTPOMNLLIJMKKKJIKNSVYZ^]^\ZTPKJIGEDBFKRRU\WQNPTRORSVYWUWWROUVXY^][\ZUQQOHKRXQJBCAMGIIYYV[a_ZXKSZ^YSTYTNLKHDHLRQQNPQSVXXZ]_`[YVVTTSUXLNONPQRRRPQQQRSTTUSVTSTTTUTTVXWVWYXXXXWUTUTSSSPOQQSRSSRPNMLLMNPUQSRTPMOOMKKFGFGEHJJKKOPSWZ^aa_]VPJIFDC@ABJOOOQMGHMSRONQY__b`db_bbRNQUTPHGBKNMOSVXLI;EQFQSYROQUXUPIPV\]]XXQPJLSTUVTTQPTUVX[YZ\\[WVRMLLKPRNMNPQPRPPPPQQQSQTRURUQQRRSSYWVUZYZYXZXXWVVSTRRRPRSSTTTSRPPPNNOQQQQLMLJMJLIGFDEEBEFFJJNPRV[bdb`]YQKFCCB>BBINKIGGDFOQMNQOV[_eggghh`QMTWRMCBAIKMQT\RJK;=KMPPTVPKNQQQOKUWZZ[UOSOMSZ\VPRORUX[[[ZZVVUTQMJHIGLOOPPNPQSQPPOOPPORSQRQRSPRRUVWWXYZYZ[XZZYXWUUTQQRPORTTRSRUUSRQPOPOOPLJIIIJGGDCDBCADEGHHJMOSZ`_`^\XSMHDAAABGIMJFC@DHNOONLMRYZ^dgelmeNJQROGGFMMSQ[WTJJEGMWNQMVPBBCCLLLJMRTWWVRTVRQWYUNLIMSX]^\[XTTSQQIHIJHILRQQPRRUSRPQPMQQQQPQPQQPSSWUWXY[[ZZY[YXWWWWTSPOONPPPQRRSTUSRTQPONMLIFHFHHEBCB@BA@DDGHFJKKRW[\\\ZVRNGHDFDHHKKKFEEDHPQQOPQTYWW^cghd^HGVPKGFFRLTUU\ORSJJMXTQPKLH@HJLKMJJRUUYUPSWVTUZVKJFFMW[_\ZXTSSPKHFLKIGISTRSTRTSSQPOPPPRPUOPQOPQTVX[Z[[\ZYY[YZYXWVURQPMKLNOOOQRTUSTUSSQNKHGCEGGGDC@?>@A?CGJJHFFFLSYYYYYYSONLJKKNKGEFHIJMORUVUW[a_VNLSY^ZTMPJCCIHH^TQRHQLOTWYVB@NI9;FGZ_]\UO\\WWVSQOPSYXYTKFBEKRWYZVXUTQPJEHKIHDBTTTTUSUUTSSPRPPRQPOQNPQTTVWY[[[[[ZZ[YXZYUUTSQMJMJKLMOQRRRRWUTSQOKGCBDGIHEC??=?>?DILKIECAGPY[WUWVUQPPPMPMGC@CHLNSOQV\\_acdUKIMXYRWKLHGIFOP`^KGOPMJRXZ[BAWO89BIWX[XTP\Y[WTQPOSVYXWUOJFEKOPOSUUUQQMGFJKID??UUUTWVWSWTRRPQPRROQROQPRTUVXYX[ZZYZZZ[YXWUUTPNJJJIIKPPQRSSTTSSQNKHFDHHJHGCABABCBCFKKKFBAEOZZYVVVUPNMNNNKGA<AEKONMPT[`cc^\UOLNZVMMBEPNKSVU]]ZWZOSQTWNODJOM??:?UVQPRNZZ\TOOTVXVVX[VOJJHIMLNQTTRRQOKIFIHCA?VVUXVYXXWTUTRSQSSQQQPORRSSUXWY[[ZXZ[Y\ZWVSTQPJHHHIKNPPPRSRSSSSROLJHEHLMKHCBABCEFDFGKJDEBHR[[ZVXVUPMNNMOMG>8<CKQQMLRUZ^\UOOLIISTNMC?MLLPOWSYX[\XSOVRNQEPQMHF:ASZTQPLSYYPLNOPTVSWYUMKGHJJGIOQQQONNJGIGFDCEVWYVXWZXWUVTSSRRQPPQQSRSORRRTWVX[Z[Z[XXWWUTSQMJHHJLMQRTRPQOPOQROLKIKKMOOKFDCCEDEFFHIHFEGJU\^ZYWVSPKMNQRQK>::@HOPJEFJKNNLKIIGA>?DDD@B@FC?CJSTYVOSKEOMJKKMEQRYTV_b\KAFHHICELOTTVX[VJBFGHGFHLONMKNIEGFDEEDNWWVWYXYX[WVWSUSRRPRROSRSQQQQRTVXYY[ZZYYWTTRQPNGGIIMOQTUTSNMKLMONLLKKMPPNKIEFEFEFEFHFEGGGPV^][UQQTNLNRVVVM@:=AGMNJ@?EGHIFIHHA>8;<;A>@@@@ABRPRXQOOJAIGGDFELYSSUY`b\JBEFKJGBINSUZ]^WJ?@DEDDHKLJIKIGDFFBEILRVUWVWXZZYXZWVTRTPQRRSQPQONPOQSSXVYWYYYWUUUSRPLLKJLMRTUVTRPJJIKMMLNILONOMKHFEHFIFFDFEHIIMPV\\[TQQQNMNTZ[XNB;>CFJIIDEFFEHHHA@75140:>>FK=CBGUU\[JLLTLUYWNTWPSTQSZ^aZCAKMLLMKGPSW^aaXJ=<>>>CJNMJHJIFFJIHILQTTSVWVXYZ[YXVWVSSRQQRQPPMLNNMPSSVVYZXXXWUUTSRPNOLMMPRSUVURLKIHMLKJFHJJMKNKGGGHHHGGFHGFJJNTW\ZVVUVSTNOSUVXOD>@BFHHIGHHEGKPK><7629:?FKNRFGKOS_]\OSRSPSSYTUXYRTNQ^_`_KBILNPQOOPSUZ]^WIAAC=;AIOPKKKMFGMMMNORTRTUVVWYXZXXVXVTRTQRPQPNNMJMNPQRSVVYVWVTTRTSQQQONORRSTWWWPOJGGJJLKHGGIIJJLHJIJJKIHGIGGGHKS[`[\X[]ZWRQQPNPNHBABHIQNKLKIKOYUB=AAFJLRRYY`[`a`R\PKOQY_VO\WXXYV[]a`b\XYRFKNQQOPTVXTPPQSLMLJA;<GOPOMPNKJRUTRVSTSSSUVTXVXVYWWWUSRSRPOOMKLJJMNPSSTUWUSPSQRORPPOPOQRQSUUUVPOIIHJLJIHGEFHKKLKLKLKLJJIIIHHGNS[_\Z]`aZWTRNIHIIFC@BHLROIMOKLQYTA?BHQPVVVYYZhkgaRUFGVUYZTQWVUUYX[XbeaXV\OGKRVVPJSVZTPOSSUSPL?<?ENRQOQPJMSVUVVUTRRTVTVWWWWVXYTSSSQRQOMMKIKKKLNPRRTQSQQNOOOONNQOOQQPPSRSQQPLJKNLMKHEDFFIKLNOMOMOMMLKIJIKMU[^]Z[_^ZRQMJGDHGFA@?EIIHIKNPOSXTC==ARWVRTURS`heYMHKNRSMOZ[TUZVfcUV]YUOUSC?MTWWNOTXZTQPSQSTRKC@DKPUQPQMLNQWVWUTSSSTSUVUUWUVWVVTRSQROMLKKGIHHMMONNQOONLLJJMMPPNRPOONNNNQQQPPPPRSRNIFEEFHKLOQROQRQONLOMMOQUY\WWWYYSKGIFEEEHFF@AEIIHKNPPQSVRD>=CLUSOPSKLWXa_OODJTSNLSRNVTZccTPTXPQZVEBLUVTQRTWYZUOMPQRRLFFMPQTRRNNKMPWYXSSNRSTVTSTVTVVWTSSSQQOOMJKFGIGJJLNLONNKIGGFJKKMPQSPOLLKLJMNPTTUWXWSOIDBCEGIKPVWVVTSPNNPRQTTVVTSQRSRPEADA@@EHNMLKMNIMQVURPTSWSNOSOSVUXYUVGIX__bNQFNIEZ_SHCDMIWQGMNVb\NMNSW\]YTVYZWUROLOPPPRWURQSOPQOOTUSUTRORUSTSUSUUVTUTVSSOOLLLJFGFFHGHKLKJJJHGDCEFIJMPRRQQLIEFHJMOTVXZ[YUOIEACBDFNSVZZWUSRNOQUWWUTSOMKMMNIEACAA>CJPPMLPMMNTXVNOQQVSPTSMO[YYW[ZKKS[]]PI?INIdeUKFCDJTNHIRQ`WHKLNW\a`WW[YYXSNIMPSXYZWSPPNQTRTUUUUVSQUTVSUTUUTRTUTSTPQONLJIEGHFDEGGIJJIGFCECDFIKOPRRRNJHECFGJOVX\\][VQKECACCFKQTXWXXWPOOSUZYXUQPKILKIKGHFEAABIMPMMJJKNQVUQPPSTNNXXPLNTSXQPTVJJZ]LHELTTVZPMKHXTFDNNWRUNDGGGSZ^a]]`[VVSPJHNPVYYXSPMORVUQRUUWUSSVVTWTUTTVSTSTSQPRMKJIIHGGEEFFHHIIFECCEDDFILMOQTRQLGDBDEGNSV]\]]WSMFDBAACGOQUTWVUQPRTWZZYWTQNMIKIJLJIIBAAELMLLJJKOOWVXWUSRPTZYKHORSUMVX]SLYXMKGKPTSPYYPMXXMHRNRSMLKLMKRUZ]^_]VUWYQJIMTUTUWSNMNRTTTQRTVVWUWVUUUTTTTTQTRSSSRNJKJHGGHGFFGGHIIGGFDDEEGILMORRPOKHEAFFIMRXY[]\WRMJFBCBAELNPQQSRRSSVY[[XWVUPNMLLMNOMKD>>AGKKMOLJIPX\][[VSY\UQFFOOWZZ^TQ[^\Z\]^c\[D>EPFBMNQSTNMNMO_eb\ONNNVYUTX]]ZSMQTQQSRSOHKNPOPQPYVXWVUWVVVTSUSQVUTSRSQNJKIIIIIIGGIIIKIKGGEFGFGILLNRQPNKFFGEIKOSW]]Z[XSMJHEDCCFHKMOMLNRTWY^[ZYXWUQNOQOOONONHA?BFJJKQMJNQU[a]YUYX]SNIHMR[\_XMJ_cghd_f`ZYB@DED;HGQXWRMNHLchjdVPNIOQTV^ba\ROPSRRRQTPIIIIKJORWZWVW