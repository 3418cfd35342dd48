P5
200 100
255
JHIMSXYYY\[\Y[[\VRKHILMNMLIHLUTRNKNPJEDDEILROGDGPXQJKG@DNONIU^``X^Y^UHNWYTTXUWWS[`ZPCAGFBA>DT\XSWXSOKLLOLOOSUUYVTSQQSVZ[\[XXUSUTSTSQNLLLNNKJKJNRTUSQNIGGFHKLOQSTUUTUUSRSTTVUUSRQQPRRQSSRRROONLKKLKNOPPSPJGHMQWXZ[Y[ZXXYWSRNLLNOQMIFFGJILIDEEGJLJECJNKHJKR[QGCBCFFCKQYhgY[fciZLLTNINVY\[X]^WRFABHHGFISZXVXTOJNMJMPPNSWWXRQQPPQW\``_\YVSTSQQQPMNPPRQNLMNPRSTTRPKJHIJKMOQRTTTSSTRQTTUVUUSRPPOOQRTUSSSQOONLKKLNPPQRPIJGMQUW[YYVVVWVRNNOOOQSTPKHDCEGGHCABEGIKIGMNGFIGGPQKACD:=ABJXee^]ZenZUT[QIJMVWTU_cZQDAAGFECDMQUVUOLIJHIJRSPRVXUQPOMMRY[`aa^[XUSSQRQOOQPSTUSOOPRSSTSQOMLKJLNNNPQRSTTSSSSTTUVUUSRPOPPOSSSSTSRRQONLJOOORRRSMMLORTXZWUQPRVUPKKLQQSUVUQKFDILJHFDAADFHLLNMHDFEFHNVKE<3?B=@Yfec]VbeXW[bWPJILNSV`f[N@AFHDC@@KPTTRNIJHJMPQRRRUUTSPNLMPTY]`_\ZXUTRRPPOPQQTUWWTRQRUTSRRQOPNNPPPPQQSTUUTUSSTTUVVTTRQPORPQSSUUSUSSPNPOPPORSTUPPQTQTWYVSOMORRMJJMOPRUVXRLHLTVVUTQIBBDJORTSRMJHIJS]K<@C@:<FLMRSYXZ_ZWRZVVQMIFLN[aZUQRWXMGGKSZXUQKJMPQSVQRSVVVQRTPLLLOUWXYYXURQRQOQOPQSUWWWUSRRSTSSSTUSSRRSQQQQTTUWXVTTTUUUVTSRQPORQPTTUTTVTTRQQTQSRSTTURTVUSTUWUSNMMPPNMLMNPPRTTONLR\bca^[QHBCJQUXZXURKKPY\I;JUI>@K?7ACVXV[TSPOPWSROFFLSY]`cbcbTNORZb^ZSLLNUYZWSUTZXVQRURQNNLQSRRSTQOOOPPPPPSUWYZXTSSRQRRRTVWVWWVVURRSSVWYYWVUUUUVUUUSSQPRQPQRTVWVUVTTSSRTSVVUWWXYVSRTTTRQMNQRRQPPPMLMQOOQRWahga[YSMFFHOTWXUVQFO[\YJ>DNMEEOD=CFQXOIOUVTW^TUPIKNVZa_\[^]QJKKT^_ZUPIJRYZXUTTWWUUTUVXTNMNMOOQQMMNNNPOOPRVXZ[ZVTQQPPQQWYXZYYXVVUSTVXZ[YYXWUUUUUUUSUSQRQQRSVWVWWWVUUTUUVWVUV\\\WUQRSTTQNRSUPQQSNLKLNQQRSYcgfaZYVOJHGLOQSSTOFSaZUI=ACBCJPDCNRSTJDOWSRak\XSNQQY\a]TT^ZNHDDOX[ZUNGJRWUVWVRRRRUUWY\UOKMOMOOPKKLMMNNOPPTWWWXVUPNNNORWY[[ZZYXWUTTWYZZ[[[YVVVTTVUUTUUTRRSSVVWWXXWWVVVWXWUUV`^^ZVSOSVTPQQQRLLLLIKOQQQOOPXaedc^][UPMLIFHKNUNCNWRMLKOOGEHF?8GLABGFOTMLLPPLRPPPONOLMMXTOJEHVYZZSLJOUXXXZZSOOQQSSVWSPMMQQQPOLJKJKLMONMQSRTVSSRNLLORVZ[[ZYZYVSTUVXZ\[][[YVTTTUUWWUVVTSSUVWWWWWVVWVUVXVVVU`]]YVRPRSSPPPLJHFEEDIRVTOONNT]cfcaa_\VURKA?FLUL>IRONNSVWQJDG>3DH44<;FLILCA?@NNOMGDB@IGMMNLINZ]XURNKRVWZ]\ZUPONOQPQRQONNPSUUPMKKKKLMLMMLLORRSQQPLLNPUZ[[ZYYYVVTUVW[\[]\ZYWSTTUVWXWXWUTUXVWXWWVVVUWUUUVTVT^ZYXVQONNPQNKIEDBACBJRVTQQOPT]`ebaaa\SUSLFEHJRKBNYVPMOMJJHCFC?ABA@:;DJMKLN>9ISTNKJKJLGMOJLJRXUTTSQMQVX[^ZWROLLMPPPQNMNPUWYURPKKKLKNLJKJLLOQRRPMLKMOTXZXXYXXWWVUUWYZ[[[XWUSSTUWWXXYWVVTUVXXVVVSVUTUUUTTTSYXVTSOJJKMKLGGCBAB@BENQONPPQUY[\\[]aXLORMILJGJJGOXSQMFHD@CDCA;46CH?@EKRSQM@8LUSPMNTQPNOPHJPUSMOPUVOPW]]]XWRMMLMNMNOKLOSVXZUTQOMMMMNOLJJJKLQRSRNMJKPSUWWXYWWWWWUVWWYYZYWTSRQRTUWYZYYXWTSVWUVTUSRSTUUSRRRQTUTUOKEEFHIIHDB?@BCBCGJJJMNMOOMILQRRPKLROLKFBBDCKQFDNRSPOSQNVYRQQMILFLLMMMGFSZYWUUXZ^\XTGHSTKGJLSSNPZ`^__^XTPLMLKJLNPTTUVVSTSSPPSQOQONLJMOPQSTQNLLORTUVUVYWWXVTUVWVVXWVTRRQQTSWXYXXXUUVUVVVSUTQRRRRQSPPQNORUOICBABEFF@==ABCCCADDGJJJGDA>AHIHLOOPPOJC@>>>BG?:OaZX__YXcnnkaZNPJHFCLMJJZ_YTZZYafb`XLNRSIEGHNPKP\`abba]YQOPLHILQVXXVSTTTUUSQSTRQRNNMMQRTWVSPMNPRSRSTVYYYXUVUSTTUTVVSOOQQSUVYYYYWWTUUXVSTQQQPPRRRQPNOJMQROFCA@?ABA><??@AAB@@@AFIHB>=>AGIMQWUQPLJIEABDCFHIOTRRQR\]]ajnYYNFRPLKGCJM_dYU`]X\cfc_SRSRNILJHHEKY]_aba]YSPQOJJMSY[ZURSSSVUSSSTUSRRMOOPSVXWTSPNQRRQRTVXWWWTTSRRRSQRSPNMOPQSWY[^ZWWWUTWTUSQOPOOPQPPPOMHLQRPHECA?A@?>=>>?@ABB@?CEHJGB@BDIKPUXVUQHGLKFEFHNPMLLTSKGS[VSbfVPD=UXKLDFFE[d\Zcd^Z_gddXQROPNNNFCCFPWZZ]^[VSOOOMLMV\^[VPNPRUUUUTTVSSSQPRQSTWWVURPRRQRRUWWZYWTTRPPQRQRRPOOMORUWY]^ZYYXWWUVTPPPMNNMOOONOKGKQSRNIGFDDBBAABA@@CBBEFHHHMMHFHMLMPMHLMHC?ELOOICFG?BKLIGAQ_XTVUYQBEMSH>>?95LVSV_cdaZ^__WRQPOMNQGECFMSQQTVYUPMMMMLMSY]^VPOOPRTTSRRUTVUVTSSSTVUVTPOPQSSTWYYZYXXTQOOPQRSRPPNNPRUWY\[[Z[YYWUSRPOOOMOOOOOPMKGLRSSPLKHIGGECCEEBCAAEHJKMMQQJIKMMNMG@EGDA=@P\ZRECC@FLB@EETZSVTXSLMICMG=?868GPNSZ]eaXVXZVRQQLKPPIDAFMQNNOQVROJJLKMOQU[ZWQRQQPSRPQQTUVXXXWSRSSTSSSQRSSRUWZ\YVVUTRPPPQQRPNPOMOSUWZ]\][YYYWUSRPPNONOQPQPNNMILRSTSOMJJKHFECEFCA@ACFHKKMPMHFHIJMQKFFFGF@>KZZUMNLJIE@<ENXZS[]`YLJPF@C>@87BRSNU[\cbZWYXRNMPLNPOJDDGOPRONOTRMJHJNPQSSWWVVTSRRSRPQPRVZY[ZVUUTSTTSTTRSSSUVYYYYUTTSRQPQSQQNPOOORVXZ[]\\YXXVWTRROQOOOPQOPPPNHNSVVURPOOPOJIGGFCBC@ACGIJOQLEEDFMPTQJGEFHE<DOUUOPQMC@B<JX]]ZZX\ZQINE5>>95AKWWTU]\__YX]ZOMMMJNLJKGILPUVUOMQPKKHKOSRSUWVWWVVTRQQPPOQTX[\ZWXXUUWXWWWUSQSTUXVVWTSTRSSRRSPPPNMPRSTY\[^[[YWVTTSPROOPOQQSQRQONJOSUVVWVWWVWSPNNKGDCDCDFHNPQNGHKOVVYTMLMHCFCIMSYPHILE?DHPSOKV]Z[WZUQJBMKONVYXRUVYZWUIFJNOOLHDJDCGJNU\_]YPMNMGGFKNSSVUVVXXYVTRNOOOMQUX[[YXXYYYZZ[ZXVTSSSPRSSSTUVSTSQPNNMNNNPPTVY\[^ZXWVSRRONOPPRSSTSUSSPPIMQUXZY^`_a]]WUSPJEEEECBIRUVNKKQUWZ[VOQRKBAFIR[[QJHGBAMPUVHHUX[`YTTVIEVTX[]ZTMVYXWRM?==BNQOKFD<>EKS\cca[ONLMHGHKOQRVUSUWY[ZTPPOOLMPTZ\\ZYX[]][[[ZZYUQQOMNNMOPRUVVSPOMLNKKMPRUVWZ\[ZWURQOLNMORSTUVUVTUSRRKOQUX[]`bbc_[XTOMHGDBEB@HPWWROLPUWXXUQTTOJHIIO[ZPKJHJQOHV`UJSb^cZNPPEEMNUY\XPLTMQVWODCDGSWOMC=;>FNU\^^^ZQMNOMKJMQPTSSSTW\[ZVRPNMKKOTW[\Z\\]_^\]]Z\YTROKLKJKNORTTUTQMLMJKJMPQSWWXYZ[VRPMNKLMPRRVUWXXVUUSSNPTUY\^_ca_]SRNKIFFCDFGGHPSSTRRPRUXURSQNPQMMOSWYRKIHNPMNT\VDXja^PLWUCFPPVW]`PJJFKUUSJFILRUQLA:;?FJRSSVWTPMPQQNPQQSTRRRVYZXXUSOOLIHKQVYZ[\\^^^^_^]\XURMJIIIHLORTTURQOMLLKLMOPTUXYYWWTQNKJKJMOTUWWXXXXWSSROQUV[\[X[[YUQMIFDDDGKMPRQPPPPQQQPSRSPIHGGIIIMNOVYYSMSQNPPSK@KVXQY\Z[OLQNNO\db^YRRZYXKCCFMPOKHECEHFJKJKOQPLNQTUTTSTWUSVVYZZWSQPMLGFHLSY[[ZZZ]_^]]\]ZUQKJGGFGMNORTSSQONMMNONPTVVYZYXWVPMLKJHNPQTXXXXWXVRTSQSUXXYYUUSSRPMHCCEFJPVZYWQPMILNMKLOQIABDA@@BHJLQ\bWRPPTPMPHBGMRHXf`]PPQQQP]chd`\VVWYNC>BKMMHGIHKIFGHKJMOPOKMQUUSRSWWTUVVVUTRPNLJFDFJQYYYXXY[]^^\[\ZUOLIEEHILOQSSTRRPPOMPPPRUVXZ[XXXTPMMJIILPRVVVYUXVVURSOQUVVVQPPNOOOLJGGGKLR[`_ZTNJIIKNMKOQI?=>@?<>EJPTTZXSKHLNFB?;J[TIWfedUNZ_VLXX\^a]ZWWYH?>CNMIDCFMOJHJJJKJMPPKIMQSPQPWVXVUTTSRRPOLJFACIPV[ZXWVX[]^[ZZXUPKIHHJKLOPRRRSRPRPPRPQSUWYYYYZXTSNNLILNQSWVUVWWVTSTTNRQSRPMLLLLOOPNJGLKOUZ^`[RMLKHHNQQPOJA?=>;;BEGKPPPPSNAGK?88<L]ZU]fhm[R_cQNYTTX``XZZWFBDGMPKFDJPOKILOONOORTNMMNMLIMSTWURQOQQQQOMJJGGKRVYZWUWYY[[YXWVTOMKJLLLNQQSSRTRQQPQQRUUWXY[[Z[YWTQONONORSVWUVWTUSUSRPPOPNIFEGHKKOOSSNOOQUVZ[YWUPLGGLRUSQPQIDA=AHKIJRM?CHELMMKH?6IVTOKMO[TDW^IDECKQVX[XOSVXZZYY]XNKMLNPSUVVWWVVTSMLFEFIMMSRRQNOPQRROPNNMNQWYZXXXVYXVXUTUSSQOOMOPPQRSQRQQPPQQQSWVXYYZ\[ZY[WSRPQORRTXXUWUSTSRNRQONLJDDCDEEGLPSTSRRRPRUSUWYWRMLMPUWWVWNGDEHILJMVG5:ELPKHDE;3MYNF@DGIMFUUE=<BJQOPVUIM\ddea_ebSMMLQRVY^a_ZWVYVNFABDEIJOPQOMMMOQSSSTSRQTVX[ZXZ[ZXWTRRRSTSQPOPRSSSTSTTROOPRSSUVXYZ\Z[\YZXUVTRTRUUWUWVVRQROOPPNLLFB?@CBBEFMRTTUTSROQNRVZYVQOSZ\\YVRNKHGHGHLORH?=EMOJI=6:8PZTRKMGBFFLKHDKGCHCHMTRSZ]\_eecaXTSOQRRW`e_ZVUYUOGDCEFGJORRPMMKNPUVVVUTUVYZZYY[ZZXUSQPPRRQRRRRRRUUSUURRQPROQUUVYZY[][\[[YWYWWVWWYXXVVVSRONNPMLJGEA@BAA?BCHLNRSSRPNOOQUUUUQQTY_`[UOQTRKIKJHILGABEHJIKD784JYQVSXVNMKB?DHOLC@ACNTPRTXYYcg_\[YXTSVV[``_[VSUQMIHHGKHJPRSQNMMOQTVWTVTTYZ[[[\[\ZWVRRRRSSTSRQRVWTTTVWTSRQPQSQUWWWYZZ[\[Z[ZZYWWXZYWVWUUTQONLMLKFCCCDFD?BBCEGKJJHIJOPSUTOMONOTY_^ZURW^^VQSK?AFC=BHOPIDBA8-<MF?P]ZNOKBCHHLOFBMNLOGFLORU^b^\__\ZU[]a`a^WRQPPKIGLLLJKNOPPPPPRRUVUVSRVZ^^][[Z\[YWSRSTUUWVVTSUWVWWUVSSTQRSRRSTWWYZ[]]\[ZZXZYYXYXXWVWTSOMNLMID@@BCJHGCABCDCEDCA@GNSVXSMKKOPTVY[[WVZ^_^ZUM<>HE>HUSQJGBA70CG@<NYMGFIFBEGKLIFMPKKHEIPQQ[`\`dd`\UY^`aa_XSNROIHFINLJKLNNPSSTPPQSQRRQUY]]\\[ZZZXVUTTVWXZYXWUVWWVVWVVUURSQPQRSUXWYZ[ZYXZZX[YYZWXWVUWTQQNLKJGCA@DFKLHDBDCCCC@@>CIOTVVSMIMQSRRUXYWUVUZcb`VFFMSOIJHFKRF<;5BE<<QVQQGKPPGEFHPNIFEFKOSYXXZ\\bfhhaVXZ^]_aZQMOPKHDHLMHIIIKPTTTRRNNPQSUWZ[[ZZZWYZYYXXWYZ[^^ZYZWVUTVWUTVTSRQPRQRSTVWYYYZYZZ[ZZX[XWWUVTTRMNMJKIFDCGLOOLHEFFHHEGFDHKNRTSRPKKVWTQTX[VTUVV]`^UKJKRTLJJGHOD5=@HHA;LWUQMMKNDGHOTUIDEERVYYVUWZ_bighbVTUXX[_[PLNSNJFFLMLJHHHKNNOROOMNRRVWVWUUUTTWXZZYYZZ[\]^][XXXWVUUVUTUTSSRQPPSSUWWWZYXXYXYXZYUWWVUQRQONLLLJGHFKOSSNKLLORTTRQOQMJILONLINZ]^[XZYOFKSUSUSRURLS[\[K?GJJIBBFCFDCEMER[W[JFSYULFFRSQPMKMMKMX]]`]^ZVWYZ\_YPJORQPNLPOPKJECDDEGJNPOQSUVRPOOPNPUVW[\\[]^]_^^_\[YXVUVWVVTTTRRPNOPRSSTUVXVXYXY[XXWUVQUURQPMMLKKLKJKNRTTSPPUUZ[]^]Z[SIDEHIGIR^cb\Z\[J?FLPOONSYVRZa\YI@FGIKGDJIKCCC>=TYSRPNV[MJB@RRMLFAFKJKUUVWWWYXXZ\[]YRILPUUUUUVSMF@?<=?AFLQPQQSTOKIHILLPRWZZ\^^`_]]__]][XVTTTTUTSSQPPQOPPQSRSSTVVWXW\XWTTSSQQQONPLLKLPNLMNRTUSRSVW]``^_`\RH@?BAEIT_ba][``PEFDEHGGQZYZ`d^UKEHKJJQPC=?:CG?BJRPKMQQWMLFDPONJFDEKOMMMQTWVXXZ\[ZVTQOMQUZZ\ZZWNG?>=?=@GJMOQRSQLGDEEHJLPTYZ]^_```^_`]\ZWSTUSSUVVSPQNONNOQQQQRSTUVXXXVVTROQPRQPNNMLLMONLMNOQTSUUTY]^\__[[RHA@@?CKRZ^^Z\bbWLIFEIGFP[XW`g`YO@HLB>ILG?6>AHB?ESICRXPMMKFCLMHFDEDHQNHJMSSSUTUVXVRRPNNPUW[\YXXQHB>?ABFGHKNOPQNIEBBDFHLPUVZ^`abba`^\]\[XUTTTUTSTTQSOOLOOPPPQQORTUWYWVTTSPPOOOMMNLLNMLNLNONSSVVXVZZ][\[VTPJHDAABFKNSWY]ad[RPMMQOIIKLQUWTQKGEBECB:HWMPRJMKLOF=DJW[PGOOJLGABC@BMKGHKNPKIJMOMNLKMPPPT[[ZWVYTKFCEEFGIIIKLOMJGCABCGLMOTXYY]ab`^^]\]ZXVUSSTTUWRSRQOMMNOOPPPNOSTTVWVSTTQNPNOQMLNMMNNJMNNNQTUWYZXZ\WWXWTPNMMJHFDEIKMQX[^_[XPLQTPHEGHHLQPRKJIEEGF9DUSOQKJPKOIHLPW\OEILFGEBBC=@IMIHMOKIGIIHHHGEKKMPUXXXXYZUQMKKJJKIHKLKMKIGB?BDILNRTWX[`_`_][ZYYWTRSSSUVVVTTTQMNMMMOQOMNPQSRUUVTSPQPOMNPONOPNOMHJJKPUVYYYYYYXUVVTPMMMNMKFEHNPNNT^``\XTNNPQLJKHCBFGLPORXH;;7GSWVJBMXLLKMIIPSOGCILLGB>:CHKLNPNONQPMIGDEEACDHMTXZWWZZWSPMMMLJFHIGLKLIEDACGKMPRRVYY[^]\YWVUUUTRQSSTUWWUURQPNLNONPOMPPQRTVSTVURSPQOMNNOOQPRRHGKMOSUXYZYYUVUVUVSOLLNLHGELPRNMS[]\[XWTOQPNNQLDA@BDOX]ZI??APTPRGBPXRQOMIMWVOEFFGLFEDCIQRTYXRSWXRKFDDBCECDFIOWXYXWXURLLLKJHFGECFHIJHFGFINNOSRUXYZYYVSSSSRQONPOPTTVWUVRQPMMLLMOPPQRPQTTVTSTSRPPOOPPPQRSUSEFHKNNRSUXYWWVTVY[YUSOKJJIILPRTROIHKIQUPTWUQNOKA?CEFU_bd\TFFGBIPKQTXMFFHHEOSE<;<@=>GW][\\ceeVT^ZPFEFEEEGIIHHKOWWWUVRPMKLHIDCCA@AFFIKLJKMMPNORSVWWVSTQOQQOONKLOPRSUSRTSQNNMNNQPOPQNQTRRVTSTRRPRPOPRSUUUUTDDFGJLNOSWWYUXY\^\\YUNIJKMNNQPRRI=>@DQUQUXVURUMA@?CKT^be`WIA@BGPORSXNEKDCDMWOFC<@>?KZc`]cgkhZX]YKFBBDDDGLLHGIMQRSPNMLKJJJHFB?>>AADIOQRPOOONNORSSUUSPNNLPQNLKKIKMOPQRURRQPOOPPOOTRSSSTSUTTUSSRQRQSTUWWXXVECDFFHJMOTWXZ[^^]^][TIJKQRRROLNKB9;=CSXXVSVZYXRNNKINRZdhULV\PLZWOELUSEIGLQQTNIMJDCGQYZachhgd]YVSKHEBCCDFJIHHILMMNLKKKLLJIKLF>><?@BGMRTSROQPOOQTVUSROMLMNNMLJIKJKLNOQQSQPQNOQQRRRRSRUTTSTSTVSSTRTUVXZXXYXDCBCEHKKOSSTZ]a`^Z[[RJEILQSOMJFC=;:<DT[YYXX]ZTMLLJPRU\dfRIV[WV\XQFJMKHLJQOTTMJPRHGJR[X_ddee`[WPKIKKD@ABDEEGFMMMKMJJMONOJJLKJC?==>@EMSTVSSQOONQTTVVSOLKMLKKJKKIIIJKNPRSTUURSTRSSTSUUQTTSUTTRSTURVVXXYZZ[YCBCEFFKLNQSUY`a`\ZZZRJCDIOPQQHEB=;<=J[[YY\\\SH>8?ADFUca_ZY]b[QJHLEA?KPJKD8@D=BGG=:@ESYXUY]^ZQLMJHJHE?<:>@BELNQPNOOLORSOLNLOLGD@>>?EMPUVSSSRSSRRVWUSQONONMMLKKIGGHJLPTSTTTUUVVSUUUVTTUSRSQSQUUUSVXYY[Z\YYCAABFHMKKNRRW\a_ZYXWQHCCELQTSKHEEB@BKWXWZ\^ZO>9:>BAAWgh`UT]bUMCBJNI=FIKG?9>:5CHD?9<?U^YUWUUUOKMLKJGD>;8;?BHMSVRPRRPQRQOPKMPNKGEB?@DJRTTSRSSUTUVUVWUSQPNOOMMKIHEGGIKMRRUWVTXVUUVUWVUUVTOQQRPQTVVXXZ[[[\ZZB@?@DJLJJLNRU\_][TQPKFEEGKQTTNMLIHGHOYXUZbe`Q?=A96?K\jeZSX]cI<KRPOHD?<::57A?8?@@@<?AQ\Z\ZUUTMKLQQMGA>>9<AFKQUUVTSUQRROPMMNPRPOKFCEGMRUSRRQRTWXXWTVVRPPOOOOOMJHFEDFILPSUTTWTTVUWUUVSUSQOPQQRSSUVWX\[ZZZZYCA??DJLJIJKKOT\[URMLJEFJJNQVTOQNJMKKPYWWZbdaR<@D98BN[`[VXUZdK?FPPQJG?EDC;:?A;?=;DDBEPRVVSSTRKJMRSNIEEACFIKRRWWWSQPORPNNPNPRTTTRNKKNPPTTROPSSUWVUVURQNQQNPPMLLHDCDEHJMQRTTRSTUWXTVUTRRPOPPOQTSTTWYY[YXYXYA>?@DHJKFFGIKNOQQOMJIGHJLNMOPNOLOQOPRURQUX][NA@>CNJIPPX^OEHHPPEFNSPQRXRLC>MSG=B?QSUVHEFEFINLHHEGFJLKLRTSTSUXYWUTQOOPPPMPQQTWY[ZTSQRQQTPOMNQSUTSRQOOOOOQQPPOJJGCCBDFJNOPNOQPSXWWVTTRRPOPQQQQQRTUUXVYWYXWXAAABEKJKHDFGFIKKLMNKHFHKNMLNKHEHKOSRTTRRSV\\M??BJPHFPPVbUEB>OWHESZKLWRKNM?JUEAD>PWUXHBA<AGGHECBACFJOW[]\VWWWYYVQQQRSONMQRRTX]_]\[YSRQOMMKMNPOQQOLNMLKLNQQOOLGECBCBDGILOOMQSSWYWWUUTPSRQPRQRTTUUUXUVVVXYTAAABEKLJEFFFGHEIKKLJFFHIMLKKE>>BHJNQTYURZaa`P8:DNPIHR[bj[OJEOPIJIGGLKIPONJIOKEC@P\\[KBDDHGACFDDBBEENV^\[ZWWUWXVVTSTTRPOQUWW[_^`_YXTPPMLJJKKMNLKJLLJLMLLMONMIFEBABEEGJJJLMNPUXXWYYWTSRPPQQQURTTTSTWWWUXTSBCBEEKLJJEFDEEHHJJMJGEHJKMMJC?>FIINOU\ZW\d`^T<8AMMHHU`bdXNHHNRNGIMRQMIHENJEOPOPLUX[WIDEEHFABDCBDBFHMX\[[Z\[VWYZZUQQTSSPRVYVZ`aa\YWSOMLKKKKLJJJIJKIIKKMOONMKIGECBEFGGGIJJLOSVW[[XYYXTSRRQQRSTTVUVWVUSVUTVCDCEGKKJFB@BDEHKMKKIKIKKMQKHA=AKMLNLNTWX\[Z\UKFFD>@ENWWSPFCNJC?9>=KI<=GSFB:@T]c\LJPNC@AGFD>@IJECDACGUZ[\_`][X[[VROOQTTQVZXZY^`_[VQNNNMLLLKKKHGGJKIKLMPNONKIIFEFFGGHJIJJKMNRTWZZZ]\ZVTTSSRQUSTUSUSTSUUTTSCCFFDJKHCA=BCEGIJILKMKNNMLKEA>BJMNLKKNSZ\[YXVPJHC==BPTUWN?AHCF<=EDHOB;GNB=;CQY_YLKKKC@FIGAA@IMFCE@@DPTX[_a_^_\ZVNNMQSSTVZ[Y[]b`ZTPLMNNOMKLKIHFILMNNMLOONMLIGFEHIJIKLHJJKMMQUVZ\]\][YVVVRTUTUTVVVVTUSTSQSHIIHGKHHB@?@EFHIIMLMLKHJIIHEB?DHLONLNRTW\[WRQTMLH==>GPRZH4=?BHBDEHEHD>=AEIIKTURUSRQOB?DKGBABILGCHEADKMPTW\adb^^UPNNOQQTWZ[[\_a`ZTMLLOOONMMMIGJLNPQPMMPNLNMIIIIJMOMKIKIHIKNRUVY]\\^\XWVVTVSUVVVUVWVUSSQQRLKLLLIJHEBCEHJKKKNOOJFFGFIIIGHKNPQONRTTW\\UMMPMHCCA;GQQZK;<>FLRRNPRPH>DFGBIEQWSUXVSKA?HNF@CEKMKJLKJILKPTTW^``_]XROPSURVVYYW[\__ZSKIMQRPPPOOOMNPRSRPPNKMLIIHIKLNMOPLMJJJKLLORUY[\\\[ZYXVWTUVVUVWXWWVSSTQPLPNQOMKLHGIEKMOPKMNMKFEEHKKJNRUYYTQPONQWWVMDDB@>AF?9HQXbP>BIZka]][`[YVQNFCGLPRUY]YTJHGINMJMONMNNSVWXSPTSSSZ]_]XWUSPPTUVXTUVX[][VRLLMPTURSSQQRPRTUSQONMLHGHHIIKNPOPNMMKLJIMNORWWXYZ[ZYXWVWUUVZUZXWWVURQQPNORTSONPLKIHNMPNOOMMKIIHIMLORTYZYTOKJKOSRPKCA>;9AC>?ISU[MCKJXc]Z\_a^YWRSE@KORRX\^WPNIDEIMQSPNLLMX[]^YYYUSPRXXYTRPSQSVVVXVSSUX\ZVPONORUUTUTSSSTTUTQQOMKHEHEFJLNNOPONNNLLLLNNOQTWVXYXXXVXVTUUVWX[XZYWUSQOOMOPSSONNNNGFILMMNNNNMOJHLPQRRRT[ZTPLKJIKLLJIEA:4;CA@MVQUQPKJVV^nlkaPOSH@DCAEYaUSWTXZIFCCKQUSOKFGR[^]ZYZWROQTVWUPPRSTUVXXVUSUVZZTNNMQSVWXXVTUURSTUTSPNKIGEGIKMPQQPMNLMNMMLMMOQRUUWVUUWVVVVUVWWZY[[ZVTPPPMKKOPPOLMMIFDDILONMPRRONLLNPPQRTWWTRPQNJIFGJLIF@?DFHBHTTSRRKHSV]kf`ZOQLFCLPGEX`UMRX[^KFHJLPOOOKLIPX\[WWVRPRSVWWUQRRRVWVXWUTQRXXZWPNNOSUWXXVUUTSSSUTSQMKKIHGIJNNMONLMMNLLMMMOPQPQSSTRVTUVWTUVWX\[][WXSQNMLHIHLMLLLIGFDDGKMMMPRQONJGHGHMRSOQRRURPNMKIJLJIHJJDDDKWZYQLI;EU\dcZTMLOZ]\faVVYWWW\ZYNGKMNLKMRUQMPS[VUTSNLUYXYWXUUWVVUYXTTRQTYYWUROPSRVXYWSTSRRSVXTRQMKJJIIKNOPQPNNMNMMLOOOPNOQPRQQRRRTUSUVWXY[[\^ZWRPOMMFFGHJHHJJGFEFJJMNLOQPLLLGBBDKQROORUVQLOKJJMMHDCGFDDGMQTVQHJCKW[ccaQGJLUYbh^_``\]\ZURLILNOLONSXWSSV[XSPOLPV[YXWWZ\ZYXXWWTNMQSX\[WRPTRSVUWUTURSTVUTSSRMJKJIJLMOOOOONNOMOONPPOPPPNNMMOOSTRRUVVYZ\[[[WWSOONMFEFFIJLLLJHILQQMMNOONJJKHBAEKQUUVUXXRJIHGGILJFEEA<EMPRMQL?OQXgWSRKNQOL\YXXZ`igZZXXQPRPNOPQURTWYXVVWUQNKPQYZWSSVX[Z[ZWWVPPMPUXZXUQQRSRSRTTSTRSUTTVVTQNLKIKLMMPQNNPPONNMNORQPPOOMMKLNNOPSSUUWZZ\]Z\XVRPOKNFFGJLPQRPRRRSTQPOPQPLIKMKHHKPTUVYYYXRJJJIHFEHJJGEAFLORNOFFSP]e\TIHLKOS]^WQZ^^VLS\]VSPKHIIMPRRRWXSSRNMLNOSUVSPRWXYYZWVSTSONOSVXVVRTSTSRSQSRPQRQRUVTUTPMKKKKLNNNNOQRQQPQRSSUSOQMKIJKJLMPSRTTX[[]ZZYWVTPNQOFGHJNQUWWVYYZWVPQQTTPOPPRSQSTYWTXYTNPPOMJJE>ENLHFHQVSIKTNNKGSW`\GGA>T^^c_UMSLJHIakg`OFDABDFKQSWWPLLMLONLOPSQPRXYWXUTRQUTTROQVYWVUTSUURPRSRQPOPQRTUUUQNLKKKKLMOQPRRQSPQTTUTRQMMLHIHHJMNOQSUXZ[[][ZXUURPQQEHHINTXYYYY[\YVQPVWXVPORVYVUSUROTTONQRMKGE@?GIJKIKPSRNMUMMQMV^^XKIEHQ]ba]]RRQJMNdikePD@CA@ELPQSTKEJLMLKMMOPPNORVVRUQNORUVRSRTXZXXUVUUSQSTSRRMLPSUUTSQONLKKKMNORRSSTUSTSUVSSRONJIGHHILMMPRTWWZ\[[YWWSRRQSFFIKPTXYYZY\[XSOOUZZVRPTUXXXUQKLLMNUVPNOHBA???AIMNHBILQULIMR_i_USPTQT\^]\gZUPNNRdbd`NB<>>?IOSQLIHHKKIFEKNNNOKINRSSSRPQQUVUSQTYZ[YYYXUTUUSSSPMKMOSVVTQONKJIKLORRVVTTTTUVVVSSRPMKGHGGHJKMQRSUX[Z[ZZYUTSSRSDEIKQRVVVWXXVSROPVXWVSSTV[[^[RNPPQU]ZSPONGGFFEGLNNIAIKKVRORMQ]^UTV[QZ^\_YXTSQNPS\[[[MECBCDKPURMMMKMLFFFKNLMKHIKOSVXWVUVWXVRRTWYZ[WVYYXXUTTSNKLKMPSUROMMLKJKNQRTVVUVUTUUVTTTRPMJGHFGJHJMORSVYZYYZXWXUUTTTCEGIMPRTRUTRQSSPRVWVTRRVZ]aaaYUWX[]^XRNONNQRTWVTMJHEIKKJLMGEKIRX\[TI^iXSOFDIURWVWTQUKJHGKNNQVTUTVTMLDEIKLIHGGHLQW[^\ZYXYWSPRTVUXVWYYY\YWUTPQNLJLPQQPOKJJHJLNPTVUWXUTTUTTSUTROOKGHHHHIKMPSSVVXZYYXXWWUTUUBEGIINNRPRSPONPQPWYYTSSU\^___YXVVX[_[SOKJORQW[ZZLAIHJQQORPC=JIJGR_NI_fd[OIKRRPPRRQRUSMFDOVWZWXTX]XOJEGLJIGFGHKNRZ^\[XVYVWVSQUVVWVVWZ\\[YTTQNMLLOQPQMLJHHHILORUVTUUTUTTUVVTSRPOMIHHHJKLMQQRVUYYXYXXXVVUUUFHGGIIOOONPPLKJMPX\\VVUVZ[ZWWUUVTT[b]TPKKQRNQ[[UF;DIMPNSOPC3BL?8FURP]hliUNSRMLONNPQOQNEDQW[^[YVW]]QMJJIIFFDGLNQUZ\XWVTVTVVTVUWVXUVVY]ZYYUSQOMLLNOPPMJJIHGJKLQTUUUTTTSSTUVSQTRNLMLKKKMMNOPTUWXXXXWUUUUTRSKKGGGIMMOOOPMJGHOX]\ZVUVYYYSQRSTQS[_[VVSTVTQSWUQMGGIMROVVTM>JNB?MUQNYZ^ZRRMNOMNHGLMJONJGQTVV[\]_b\VPNHGEEDAEMQRTVVOQPSSPQTVXY\[[ZXYYXYXWUPOOLLMNQQOOLIIHJKMQSRUUTSSRQUTTUUSRRPOMOMMMMOOPRSUWXYYXXVTVTTRRQMKGFHKLMRRSQLGJMTXYWTRTXVSOPQROOPSWYY[^aa\WXQNOXb\WTZ__]`[NTNJPQPRRGDECIMQSPJGB>@?BJRNLOQNO]dgga]WPKIEFDB@BHOONNJIKNPPOQTX[^_b_``\XWUVSROLLLLNQSRQNKJGILLNPQQQQRQQRRRSUUTUSRPOONMOOONPSRUVWXYXYUVRTRPPQSPKKFIIKPRTWVPJJMPTWTSSUSOLJNUWRPRSVY[\]ac^ZTNQTW]\YUZ^[SRXWUSKJIFUXTONHIINPLKGEFB=?DJGGNNNP^def`^WOGFDCABBCJMJIGGFJMOPOOSWZ]`cddcaXTRRPOMKJKMPQPRQNMKJKLKNMMOONQPQRRSTUSTTQSPQQQPPPPMOTRTWWXUWVTTSQNONNVSNNMKJMOSWWUOJIIOSTRSROLNMKPZ][UUY\ZYYYYZYYWORWSRUROU[]N?RbZWSNMGXaXMNIIOFH@@BCLF@AAA@BKPRS[^]\_]XQIFFA@CEIIJHHCEFKNPOOQRWYZ]`beb^YSPQPLLLKNOQQQQPOMMMKLNKLLLNNNOQPQTTTUVVTSSSSTSRNMOPQTSVWWVVURRQMMNLMUTTRQLLOQUXYUNHEGMQSRPMHHJMMPY^^[]^^\Y\YWWX]ZSRSLKNKLQTQKHR\XWRLQMR\NCAEHLDD?<;@ACA@KJGFCHMNZ[ZYZZXUMHGHFFHJHGHIGJIKOQTSSUZYXYZ\]^ZWPMLMKJJMPQQQRRQPLMMMMLLKJKLLMPPQRTTSUUTSTTTTSSQPNNONRSSVVUSSONMLKKJLTWXWVPQQTXZXTMHFGMRTTLHEHHLOR[^_bdba_^]YYVX\\]YRGCB<ELHFNQSXZYOQUTMKB770EMFAA=989;9:PSPLBA=AU^ZYUTWWNLONNLNHEGGGLLLNQSVXZ[\XVSSVXXVQNMKJKLMPSTRRRQRRONONKILJIJJMOQSSRSRTUTTRSTUUTTSQMKMOPPRTSSRQPNMIJHJKTXZ[\SRQVY[UQMIJMQUVUOKILLNQV]babca`\ZX\[WVZZZZWOFCBIKHJQRJLX]WUUSLPD862IRJC??=@D@;<JQQKE>79Q\ZXQUWTOORPMPMGA?BGKMNRRVY]^_\XUPOSUSQNLLKIIMPRTSSTSQQQPOOLLKJKKIKOQRSSRSSRSSRQRSSTUUQQMMMLMNOQRRRQQMLJJIIHSWZ[[WSVX\ZVRLNPQTXWURQOORTTW[_^^a_[VTV__ZYYXRUYRMKJE@JQSUH=M^fgZVPNJJ>8LTMH>><?FFACGKMLKD;<R]\XSVYTOKNLKLLG>=>FLOMOPTW[\[XURNLNPPLKIHIJILNQUTTURPRQRQNNLKJIHIMORTSSQRRQPPQQRRSWTTPPNKLIKMNPPOOONNJJIHJFSWZZWVWWZ]^ZVSRTTUUSSRQTTSTUTTTW[^[VUVY_^]ZWTQRWPIHD@BELTSPQORX[ZZSGFOGBNUNPH@BACB@EFIIIJF?BT^\]WXXULKMLMNMG><<CINPLLNQTUTQPNJIGIJGGEGGGHIMQRUVTSRPOPPNNMMLKJKNRVVTRPPPOOMPQQQUVVTQNLIIJILLNNNMMLLKJLIJJUWZ[XWYX\_ca[XVWWUQOOQRXXSTUPLLPSXVRV[[_^^ZUOOPTJB>8ENIIZcbdLDC<QZTJJSQMSYUUIDFFEDFHFHF@DF@FWac`WTWTPMNORTSK@;=CHNOJFGKMNMLKHGECB@BCDDFEFIKOQTVTTSPONOPONNMMPRTTUVSQPNMMONOPPQTTTTRPMIIIIKILLMMNMKKJJIJLRUX[YZWX\bdca\YYWTROLNPUUUTTNGIJOSUV[]^_ZVTSSUWWJDA:FOMO]a^aJAE:FQRNOPMOXZQOHABFHHHIFGECIIGJXac_SMSRNKMPYZYMA<>EGLKGDFGGIKHGDA?>;=?@BEEGHIKMQUUSSQQQPPOOOPQRRTUUVURPOMMLNOONPRTUURPNLKHGHIHLLLMMLMKKHKKMOTVWWVVZ[]`da^[XVSQONPPQTWTQKEFFJOT\]^`_XQUXVZa^OKG@GLLORPZeMAJDGRRNIJHIWZKFB>AHRL@BFGDHMMLQX[^YONORKLMRX[WOC>?BHIKHFFGFHKGFC>>;9=@CEHLLKLMQRRSSRPQRROPQPRTTTTUWZWSQOKMNNOPOPSUVVSPNLHGGFHHLLLLJLLLLMLMOKOSSTUSTUTY[_^^YVRPLNPRUVSPMHEFIMTX[Z\__UOTYVV[[UQMJPUSRQP]`MFHDGJMTJAD>IROMBDCFNJEDEDDIIHIR\\ZYTXXVPQOPQSSPEB@BGILJJIIILNLIC@==ABEIKLPRQQTTSRTSQQRRTSSSTVVWXWXZZVTSOMNMNONPQRTSVTQNLHHEFGIKJLMNLNMLNLONIMNRSSQOOPRVY_`\WTQONNTYVOJFFFJOS[[WY[]^VNSTSTQNQRRTW_[V[]_[KD@>E@CPB:;7BFJQKLKIGFHJHDDDDEIOac]Y\`a]WUTPMHLLFDBDEMMKKJJJLPPKDA@BEJMPRQTUXYWVTSRPSSPSUUTUVVVXXWYXXVTSOOMNNQQRTRTTTSPOLLIFHHLKMNNONONNNNPQILMQRPQPPNOTW\`^XXUSRRVZSOIGILLNPURQTWWVUSVVTPJIKOQQOWXU[]`_O=>@HIHOFFDCJKJMPKFIJHKQNGHFCFHQae_X[bb^URQNHFJIEDABFKMIKLMLORSMFBDFJPPRUVUX\\[VTQOOPQSSSUUTUWWWUUXWXVTSOOPPPQSTUTTTTRROMMKIJHJMNNOPOPOPQRQSMLPNOPRSUQSSW[]]ZZYWUVXVQLJLKLLNNONMPTSPRQRUPKKIKPQMLUWSVTZaI3CDNQPTNMDEQNIIPMIMLIQYQHLLGGJRac^VY_^YOJIHGEIHDBA@EHJJLMPQQSSMGCEILQSSTVTWYZ\XURNNOORSSUURSVVUVVUWVTSQOMPRSSTUVTSUTRRQNNLKMLMONOPOOPQRQRRSMLPNOPTWVVVTTWXXYZYVSRQOOJKIGFHKQSQPORQNKDCDGNROQVSPOOJBNPQUPKQQY[XRFCDCHKFBPUUVPMQSKJQTQPNUYXVRWVXPFCFDCCCGIHFFIKKKMQPQRRSPKHHKPQTUUUTUVWXXVQMMPOORTTSSSSUUTSSTSRSQOORSTUTVVUSSTSRROONNNMONPPPOPQORQSSSMOOOQQX[WWUTPQSRTWVRNLJIKKIFD@BFMSTRNMONC834?OSSTVWYLGB5EMGGWcc_iqdTE:?DEDB@Uce_\TNRNNQZYXVWRNNNMOOJB@CA?@BIMNLLLOLNRTTSRSTTNNNORQTUTUSTSTWVURNMNMORSQRQOPSSPPSRRRRQOPRTTVWXWWVUTSSQPOONPOPQQQPPRQRRTRTTPRPSSTZ[YVSQMOQTTUQPJIGGHIHEB??@EJMOKDED>668@MLIMT]`NBA6CNA?RebYcf]YI6<BAB<EXa`X`[VUMKPTY]XWQMKJJLLJCBCC@@AHMNMLLMMQTUVRPQTSQRSQPQSTTUSUSSVVUTQOMOQQSRPNNMOPOOQQRQRQPPQTUVWXYXWVWUSRPPPQRSRQRQOPQPQSUSTTUTTTSVWYWTROPQSUUTPQMJGGFFHDC@=<?DGJF>;877=AHQJBKX_bN526?G?6Tm^Y`]U_G1<<??=GW_YQ`e\RDHNPY_XWSPJIIJHLKHGFACAFKNMMLKMPSUWTRSUTSTTQNOQSVVUUTTVXVUURPQQPPONONNNMOOPPPQSRSSSTUUWXWWXVUUUQRRRRRTSQRPOOPQQSSSSRWWXVUTTVSQRQSSTUUWTRPKIHDFJIC>>?DHIIE>><<BEEIQNJTZ\aR<;A@>=:Pb[\_`[`J?BA?B@<KQNRXYTMLOT[\\YUTTNLJKHMLMLIDA@EILMMMKLNPVWVYWVVUUSQNMPSVVVUUVWXXYWUURQPOMLMLKLMNOPOPRSTUVUUTSVUWWWWVUTSSQSRRSSRQPNOPQQPSTTUZZXXTTRTPQSTUUTUVVVSQPKJHHLMF>>BHKKLGCB@DMLEHJJMW]__NEFGE=ABPZTV\cc]UPPRGE92ELHKJDKKVW\a_][VYXRMOQOPMPPLF@>BHIIMNMKMQVXX[XVUVUQOMLOTWXXVUVXY\][YXTSQNNKJKIKMOPNOQQTVWWWUVUUVVWVXWVUTRQQSTRRRSPOQPPORTSUUZYUVUUUSRVUVUTSTUUUSTSOPOJJKG?>FHFHMKEA?DIGBDEHNOX[VF?BCFFFDQ`^^[_bXLFLMD=5:INMMIEJPXY__Y\^XZXVOMQQQONPOHD?CHGHKNOOOSWZ[YWXVVUPNMNOSWYXVTSWZ]][ZXTQNLLKHIKJMNOOOPQTVWXXWVVUVTUWVUWUURTTSTTSSQPQQOPQQSTUUWVVVYXWVVYYYUTSRVTTSSSRRQJHKIFGJKGHNPKFBDFFDACKNKOUQE>?DGKKBN_eg]SRPD<EFA@DBMNPPJJLOVW^`UW^ZWTSNKOQPNNRTNJEHIIJNSRSSTVWYVXYWURPNMNNQWXXURRTVXZYWVROMKLKIKJKNMNNNPQUWXZXXVTRRSTUUUVTTUSUUTVSRQQPPQQRQTUVUVUZZYZYVYZ[[WUTTTTURPPNLKFFIMQRRSRRTTRSOKKKMKLNONKKHLMIJKOSNRW`ca[ZXRHNSNNQLTPJGBBBDWXVUQQXWWVPJLOUTRRUWWUSQNNMSXXYWUSSUSVVTROOONNMPSUUPONNORTSRROMMKLLLNMLNNONNPRTWZYYXURRRTSSSTSTSTTUUXXTUSTRPQQQTSTWV