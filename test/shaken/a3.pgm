P5
200 100
255
JLPRVVWXXYYWWZVTRNMNMNNLMIHILNQNNJJJGFIGIMNMIGHKMOLIFDCFIJMSX_^]\_`\TOSTRQRTVXZW]\XPCAEFDCCHX]XUZ\OJIOLISOLL^]NTMVUKRSacfd_`YTOPPOQOKJOPPLOLIIMQVYXTOJFCBDGLOOPUVWWURQPQTVWXXWUQNLLOSTTSTSSRQMLJHIIKNORSLOORVWXWVXVWWVVROONONPRNLKIFKLLKJJFGHHJIKLLLIIJKNPMJFCAAEEIQ[a__aaeaYRTVOLNRUXXX^^ZQACCIKJCMSWXYVRJGQNJISSMI^]VSILSNSSbbdf\ZYUONONQQKNRTSRTRJJPQRUTRQNIGEGIKNNNQRVVTQOLQUVWXWWSPKKLNTTTUUWUSQPPLJMKKORRSMOOTUVWXTUSTTTRPQNLOQPQONLJKKLNNLLFGEHIJLNMMJIIINONMGDB?=CGNX_`^]_baXUWYSNKNQTSYccWOA@DCAC>AJKSWTRIJIDFFZWMOTUVVMJIMUR\_ecY_YWYVSRRRPRPSXYXUNLRUVTQRPMMKMLJNOKNORSUUROQQTUXXVVTNLJKMRSUWWVVWTSQPLKMNOQSSORRSTTUUURRUROOPOOPOQQRQPMMMLQQQOLKHEFILMNQOKKKJKOQLIDA???CJQWYYZ\[^YWXWXQPLKMRW``WNEENMDE@@OPRRRMFFGCQRXQRRVVSSTKCDPQa\`a^^ZYZVTPNMNPMQV]ZWOPVWXSRQROOOQRPQONMPSVYVTRQRTUVVUVURPMKPQSSTVVVWWSSOOOOQSUTUQSRRSTTVVSRRQRPPOMNOPQRRPONQTXWWUQNJGGHMNRRSROLKMQQOIEFDCBDGIKNRWVYZUTSWUTQNKGJPZ]]ZY[a`SJMR\e^ZNGHR_Y`YKISY`XGH[XMLBETPMTYXRPNOTSPNNPOQXZ[ZUSUUSRPRTVUTWWVWUQOSUWZZXVSSVUVUVWUSPNNNQRPTTVWVWUTUPQQRVXXXUUTSUSTRTOPNPPQPMNNNOOQQRORSY]\\XXRMHHIMMRUVSRNOQRTNHEGHFFFGCEHMSUSQRRSTVYURMGINU[^`a^a_PMQOZd^ZQPLHXV^_QP]^aWIQaZRVF@PQIRRVNNKORWQSRRSX\[^[SSTRONNTY\[ZZZ][WRSVYZ[Z\YVXUWVVUUTUSSORRORRRTVXVWVVRTUUVYXWWWXTVTTRQQOOOPNMMMNOOOOQPPRX[]__^ZUQMJIMPQRTSSNMRTTOGFGHGFIFDEHMPRNOOSST\^VWQLMSY\b^XV]YMKDER]_]XSBBOS\SZ^IOZSUWZT`YJHLMINNLKLJLJOMMOTZ^^ab\QNOQLJOUZ\_[\_][VQPTWY[[]\ZWVVSTSRTVUSSRQPQQSUXXZXWVVVWUWWXW[YXWUSRSSQQOPONKLKLLNOPOOQSV\_ca`\ZUPOMMKMMRRPMNRUSNLGIIHGGEACHKKHJINQRRXXURPNOSVWZYQW_YLGACQUXYVLCMRVTOS^FJPVV[RWe^RIMLONMLGLNIHMJJLQUYX[^YPLPOJLOV]^^^]\]WUQRTUW]^^^[ZXWTRQQUVWXVSSRSSSVYY[YXWWWXWVVVUZYYVRRRQQPONMLJIJHKJMOPQPQRV[]`_a^[XTQOMIJJLNMLLPRROLMNKJGFD@ACDBA@FLNMNLKIKNQOOLGHHJJRNNKBJ_^[^OLKT`Y^Yaa]SGMMPNOZTMKHKRSWUILJGHLNPMILKKPUURSRMLNRW_`^XWYZVUPOSUX[`^_^[YVVTUTVWZZZVUUUVUWZZYWYWZWWXXYUWZWWTRPQMOMMMLIGGEHIHMOQQNORRY^^^a^ZZVQNMJFIKLMKLPQRNOLOKKFFB??AA><=AFLKKGF?CMPQMIGDEHFMLIMKO^\WXTMMPTVY^aZTQLPQMNRUSIOOOVUVWKHHIJJJPLKHGILPRUTQMGJMT\`\WVXVUVSSTUX[\^`a[YVUTSUVV\[ZWUSTSWZXYXWTVVUWVXXTUYXUQPOMLKKLJIHEDDDGHJLPOONOSTXZZZZZXRPQLKIIKHKGLOPPOOOMKJGHFD@?BAA=AFLMMKH@?LTQOLNPOMINREKMPVNSRVVHKXX]fTOLILEMVPPRLCHPT_aWTRNIJIHJJIKHCFJNQVVOFEGGQW]XVWXYXWVVWZ[Z[_^^]XTRSSUV[][[WVUTTXZZ[WUUTVUVTTTTTTURQNLJKJIIGEDAABBCHHJMMMMQPRRUUWVWUSPOPNJIGHFGJKMMMNNONLKNKLIGGKGEGHLMONKECOVURORTRTNTPCJUUOKMO\\LN[Yb^UUVKEKQOOPSQFLUY[`SVVPNLGINLKLHDHLLOTTPICEHMT[XWYXYXXXZYXXZX[^[[USNNRSV\]^ZXSQQQVYZVUTSSRQTTSTSPTPPNLJGEHFFEBA@ABABCFEHIKLKNLLKOOQPNQOQMNIJHDDEEHIJMOQQSRQTUWYWXTOKKKJKIJJILV\YVZWY^b^]UFIXTBAHHQNLHcd_]ei]]NNKHFAFNQVXRPVQXQSXVQRVUPPILQRQQWXUNHEKQUXSRTWYZZZZVVSSWWZYUPMLMORV\\`ZVVSQRVXXVTROQPOOOSRQOPPNOMIFEEBECA?AA?AADCFFGGIJHIFGHKNOPNPQQNKHEDCCFFJHKPRTRWXX\_bd`YTMLLKGJIHIP]^YTY[Y`fcaZLNTSHFIBPTJIdd^dcgZ[RONQ>AML^_YPLNPQVZXWSUYZSOHIQRPT[]XUKKQVTTQPRSYWYYZUQOPRVWWSLKILMQTZ]][YURQTWWVTRPPOOOPNOQPPOPQMKGEEEBCCBC@?BABBBCFCHIIGGECGHLMMPQPOLJHGHFGFHHIKPPRPSTW\^ae`XSLLMOLIGHHO_`[[`][_cifdRQVRNMMP>?>CZ^a`h_`[QLYSPJGPgc_ZNOSOX^RPSVVUUQJIONNTY``UOOQUUSNNRSWYXXVSPKKORTSPKKHJKPSV]_]ZVTUVVWUROLMMOMOOPPPKMMONKJIDEECCAA@BAAAB@ADHHIIHIFEHJJLONNLMKEFGJKJJHGGHKNMLKPUWWZ]YSMGIPNIFDDAFW^[\db`__dbbVRNLQRMSBAC@NUVUeaYYOKSOOKIQccb]KLKPWXNMPTUUVTPOOQNS[`\UPKPUTQPRU[\ZXVWQMKIJRRPRNLKKLOUY]]__\VVWXZVSNKKKLOMNPNMMMOOOLKJHEEEEC@C@ABCBBCFGHHKJIGIKKLMOLLIHFEEILOMKIGHFIIIHINTWWWWXUNGHKJF@><9>NTUX^ce`X[\[UNRQMJLVJEA@OQQGKMTXDIOELNKOVZ`]NIOPSTTURNPUVW\\VVRRXYXWOMNSRPPW\\_[XWVTNKJLPRURPLLMLQUZ]_a`\[YZZYWSNLJLLMPPPNNOLQQRRNNJIKJGFEEDACBCCEEGJKLJIIFIMKNLKIIGFEEIOQRNKIHFGFDEINTVVZXVQMKIHEB=:79@LPOVZ^c_WUZYSSPLKGQUB@:CQSSHJKZ\GLHDNPMOOQa\MQQPPNTVPMPSYYa`YWRNQQSTPRQRQRSV]aa]WVUSPOOPUXXURONMOPVZ\`aa^]Z[ZXWRNKKMLNOQRNPLLORSSPPMMNLKHIFGDCDCCDFJKMMLJIHJLMONKIIEEEEGMSSQNKHIGCCEJRWVXXZXSOMID?@=:;=HRSSY\^aaZ[[XNQMNORMPHH@GRLWSHPTVGKHHPVQP[YYXUVTXOMQTMLRTZZ^\TUUQOPPPWVSOSSVY]_^\VRSQTRPSSYXSPQNOQTVZ]_a_^[ZXYXTQNNMMNMPQRQPONQRTVUTTTROONLHHFFACFDGJKLNNIJJMNQRQNKJIFDDHLQRQQNIGECDINRTUX[[YURPLC@CCADHPVUTV[[^]SSYYLLLJHMKGNIGMRPW]RHRUPEHHTRTQXZQUYWXZPNRTKNSWWY^\QTXVTQQRXXUTSSSUXZZXSRRTTUTUSTSQOONORTW[\a__]XWWURQPMPNORSRRSTQQOQUUUXXXXWTSRNKJIFDEAEIHLNONNLLNRSTTQPMKHFEJLSSTOLGJEFKMQRPRVYZXVURNHIMOQRUVTRUWZWUPD?DINOLEDE>>IEOTflb]KIIKAAHDTUYVWZSS[^[UKKQRPLMNV_`_UQX\\]YY`^[WSOPNPPRQPRTXVVUQONKHIJLNUVV[^^`]YUSSOOMMQPQSVTRUUURPOQVXXYX[YZXTSQNKIFFEFHGJKOPOONOQTTUTQPOJJGGKLTUUPLIJFIKOSTPRW[\[XTTNHJOSWZZVPPSUVXSK@?=DQTNJJA7?DIW`kjd`JGJMCBCESLPWVRRVZ]\XQLONNIMPZ_b]ZV\`cc_\aa\XTQMKLILJQRVXWUTRKHFEDGLOSTUX\^\\VRPOKKKJQQVVWWXXVWTPPSTXYYZZ\ZZTRQJIIHFFHGIKOPRRONOSUUTSQNNKKHJKPSVVQMLMKMORUSQPW[_[WSSOHJNQWY[WOMNLRVUPGGFKW\QL@99=DN][W\a[PPQVNFKSRKORQPPW]abZPNPNGGQT\_Y[]`badcZY]^\VUOMKIGEGOSWZZWTOKFDGEHJNSSUXZ_[VSRLKIGHLOTWXY[Y\ZZWTQRVYXZ[[YYVTTPLKHIHGIKMNPQQOOONPOSRQOLKKIHJJOSVSSNONOOPPSQNOWZZWVVUQLLPRSY]]SQNLQUUQJGKMPQSL=9=@FJQSPPZYJFW[RPKTTQVUNLSZ`a]XQOSOEHMQX[][\^\bdbWWZ^[XSOJHFEEHLPTWXVROKNKJJIHNRVWW^\[VQNKHFEFKORXY[Y[[[YWTQSUUVXXWYUUSOMKGGIJLMPPQQPONLNOQOQQMKHHEFFEILPSTWURQNPOONLJIOVUUX[ZUOOPPRT[ba^YSSXZYJB@ENOOKKIEKDAIIFFONUIHJYX\WSSZZPS[_VUXRMLUPEB@GQZa_SQW[ce^YX]_[SID@@AEIKNPTVUUNQQQPMMNPSWWZZ\[WRKIHEBBJPTWYZ[Z[ZUUTQRSUTVSTURQPNMJJJJKMPTVURSPMKNLNONOLIGDBCCDGHMSTVTUQMOOKJIFEMSUT[a_ZTSSTRT[_bb`YWUWVIC@@LMOHFEHNGIELLLKNUPI@RSWZMS]VOX_ZYYTPJOQQEB;>LVdaTNQW_da_[]_[OHBA>ADJMNPRUUSSRSVSQPNSVYW[\\\WRMJFCCDIQVUYXYXYXVTRSQRRSQQQPPPONMKKKIOPSVVXVROMKKKNPONMHCCAB@CGJMPQUTRNLKLHFBBFNSSS[bc^VU[ZTSWWY_`\ZWYWC=@CSLJAADQSLFLNGINELNJDPUQMJQ[Z\^OPSQUSQSJG@@::LZb`XURPW___\__\QIFFDDGMOPQQTURQRSTRPPSTZ[YZ^][XSPMJFDGINVVXVXVUXUTTRQQQOONKMMMNOOMMNNQTUWYWUUPNMLMOQQONJFDAA@BGJKOONNLKIIJGBA@BLTSVW\_^XV\XRMRRUY^\ZYWTGFHFPQLEEJTLHGNQGLHMUXMFLUVNIJS]_XMMOTTVPRKHCH@?PY\^ZXSTW\^[Y[[ZRNNMIHLNQPRRTRQRNOOQRRWVXZ\ZZ^[XSROLJGILQUXWUWUTTWRQONNMJIIHHIKKMPNOQNPSUUWXVUQONMORRRSPMHIDCDEFIKMLKGHILMIHC?=DMSRNMORTPPUSIEDGNQUX]VMRY\``\Zd^PJHMSTWZX\][ZWY]JCA<D?FERNQRJHSSRSQUQUOMRSTWYZWWZ\YTTSRQSUUTMMPRQQRQRSSMNLOPUUYYY[X\^]Z[YWWSOPNPTVWWVVTTRQQQKMKKGGGDGGIJLMOOOOPRRUTUUSSRQNORTVUTQMKHEEHHJJLJDDEFKMIGC><CNSPLJJJLKLPNFBCFIKNOVSKP[ddb`ajeKOJIPPX[`gg\UU__NB68AGCCMPQNFKOLPSTVU[XQSTTUY\[[\ZVQMJLNUWUSOPRUTTSTTROPLNNQSUXZYX\Z\_\_\\ZXVUSRXXYVVVTTQPPNKIHGHDBCCDHGIMMNPQPOQSSUUUTSPPSUXYWURROMJJHJJJIHDCDGJKGEA;9CMRQONNKJJIJHFGHEDGEHPSTUXZ]^fga`]YWNQMNTcia\PN_ZKPE?KHFEUZSRLHEGMSYZXZUQVXXY]^\\[\VPJKMRTSRNMPRWVUUUVUROMMPQRUX\Z[\Z^_^]^]]\ZYWXWXYXWVUTRPNNKIHFFDDFBEEFHJMMLMNNOQTRURTQRQTVX[YVTTURROMJGHGGCEEHKKGF>;:>JMPQTTQNLJCCEHLIFCDGMQORTVYWdh^WZWYQVUVV^b__XPUSIGKIJJFCQ[RQNNEGMY^ZUZQQ\\[]][\[[]YRPLRTSURQPPQWVXVXVUTRQOPQRTUWWY[\Z^_^\^[Z[Z[[YZYXXTWRPNMLIHEEDFCDDCEEHGKJKJLKMQQRQQRPPPTSZZXXWUUXXTRNIHGEFDFJMKGGB<:=CHFKNTRNIIFEGJNNHFKNPNEFLQRSa`[[dd[]PYcdbeXWOPMUH>MMPLHDQSPOVRVSSVZWTUON[bcaXVYZ^[ZWRQQSSVVUSSSUWWYXUTTTPOQOQQSSWZZ[[]]Z[XYYY[[Z\ZZYYYVSOKHIHGDGEEGHEFEFDFHGJHILKPRRQQQPPQTUWYYXXVU[XXVPJIIGGJILNLHF@=:;BEBHNUPLHJFFHHJKIGMMJKIINPPS\_]bhe^cRYdcae[XPHQRICILRMLFMPGLUUXVQMMTQQPO\ccc[WY[][XXUTSRX\[[YXVUXXWYVVXWTRPQPQORUYX[]\][ZXWXY[^ZYXYVXYYRMHGFGHEGGIHKHGHHHHIHFJIJOPQRPNOOPRQUVWUWWVXYYYXTNJIJLMMIKIJFD><>BAAFPSRNHLMJFFILNLJGEIMOX[XY]^]eeiigNS^bU]ecRIRNNI7<MSGCIJLRX`_YNJHKMOWXZ^ba^Z[YZXWUWWUV]ab`\XXXUVWVVWXXVURUPNMRTWY[\]^\XYXY[[\[YVVWYYXRLIIGHHIHKKMMIHJJMMNNKLLKMMOMOOOORWWVWWWVRRQVYZYTPOLORQONIIHFEA?BBDBGKOONOOOKHINROPIGGJRVXXTTYZ`chijaUTT_UT_bQIUZSJ:<QTEGQLLPUYVVTNIJPOY[UY^[YWWYZYYYZYYZ`bd`\\ZXTTUWXVX[VUSSQOMNSTWY[Z[YXXXY\\[ZVSSTVXURMKJHIJJJLOPMMNNNPRRRSROOLLKJKLMPUXZYYWWSOPPQSSSTRRSSVWTMGFGIFDCEFEDCFIHLSTURLLTVRLEHSQSOLILLDMX[[_Y]YTPT^XbcGAJMPTNMONMUC=9<><9CVWRRVW[[MHMKKILUY^``]][^aa^]\Z[YWUTUTUVWUTSPOPLPPSTWWVVWXXYY[ZZVTOQRTVUONKHKLKJMOQPRQQRSUVWUWRSOMJFHHJLQU[Z][ZXTLLJLNOPQSTVXZZVSIFGHGGGHDCCCDAEIOSPONPVWNHAESRLNFCGLKLWXTTSWY\[[]]]_PDNUW]VRVQYSE?76;729OTTPRY\VECFEEDFNX\_a`]]```^\]_]\TSRQQSVUQRQPNLMNQRSQPRTTWXY\XYXVSONPSRRONLKJKKNOPQSSRTUUXZZZZXVRMIFFEIJPUY\\^ZZWNMKLKLMOTVW[][WQIHGGFGIFFDBCCDBEMPLNMQQRMIFHONIIEDDLQOLMPT[\SWa\XYUXVLJLYZab`^[T@;<9=:<CJKTRPQZSC?BBHGEJSY[\cc`b^_]a`abYVQRSSVTQQRRONKKOPROONMOQUXZZY[WTSPNQQROOMMJKLMNOPQRTTUWYYXYZZWUPLHFDEEIMSXW\^\\XSMKKJKJKPSWVZYWPJFFGEEFGGDEFHGFHKLHIMRQQMIFHMLJCDCEKQMIIMRSRVYW[\[WSUNIBUZ[_[W[^;5?><@CFJKPOQPVOD=;@FGGNPSU\bdca`_`b_`_ZTQRTUTRSQQQNOKLNQSPMMLNPSXXZXWUSQQMNQOPMNKLINLPNPSSUVUXXXZYXYWTQMIGEDEIJOSXX\]^ZSOLKLLLMLMOQTVTOIJEFDCEFHKJMJKJLMJIFKRWTNJLKJKDACD>AMGCEKMKHBDKGJDEIJQUNSYZ\PQ[\OEGHDINOJGKOPMMI@<>?DFJPVUUV`edea`]^\[\ZTQTVXVUSTTSRNLLNOQROLKKPQXYXWUSROONOMLKKKJKJMLNOQTXVWXXYXZYYWTQPNJIHGGHKMQUVX\][VSPPNOMKIKJKNPOOLLJGD?@CKQPNMLLMMLJHJPWVNGGJFGFAED;@LMECOOHHAEJKIJIGGPTSX\VWRVWVRMFONKLNHIGLPNKH99=@FIQRWXUY`addb^\YWXVUQPSVWYYVWVUTMKKLNPPPLLLMQUZYUTQQPOPMMMLHKMMLJLMNRQUXXYXYYYWWVVSONLLHIGHKONQUXVYXWTRQPPOLLKIGHIKMOSSMGC>CJPQNHINPONMLMNTSKEEIJIDA:=GLJNQRMOMPQQGJ?ED@<D>FT^c^TZ``TTJNURGGLNKLTQKG;:=CMRORW[UZ^a`^\YUVXTSOONQTW[[[YWVRMKIIKOQQOMLOTTTWVUQOPOONLJLJONPPJJLMPRTVWVVWYXXWYVSQONKKJIJKMPRPSSUURUQQTRQQMMGEEDJMRWYSKGDEKLPMKLPPOMKKJNRSKEDFFHGGFELNSVYURVZYUJAGC?CC<=@JPV[`UU\_NLHLTNGEFHDGQNFGD??DLROOWXTX`^[WWSSQUTPOKJLQWYZ[XUTPNLHJLPQQQOOQSSUTTUQOQPOOLNNRQURTFGHLOPSTUXXXX[XXXWUSOMKJKKNNNOONMLMOQTSRSRSQPMGEDEGPT[][TKHFHHMNMPRRMJLIGIQQHA>?@?BLY]]^_dkiSRabKFDGFFHJLPKI@IU^X\SYNEJOHADC:978EGDJTPOKONMNSSUTWWSOKKLNTROLIHJNTTVVURQMNLKJLMOSQPQQQSUUUUWTRQPOOPPSUWXWFGHJNOQRUWVYWZZZZXWSONMJKNMNPOLIGEFINQTTTUUTQMIFEFIOV]a]VRKJHLMPNORQMJIGHIPRIEC??>DN[b`_ejkiRW`XDD<AGB=FTSMDKKPXXVMMKHMHEAED;8::?AELXYUQNNNKNQTTTUSLHHILOQOKFGIKOQSQQQPOQNNNPNOPRRQSSSSTSXVWSROQPQTVY][[FFEHKKOPTWWWZ[\Z[YVTQMLLMOQNKLFFCAAFNSVVVWWUSOLJHIJRX^a\USROOPQQNNNOJHJKKPQQLLLGEEHUXYcdhhg``\UTGKFDCHAFKEICMJMKILGDPQHHLLSR?9<=>@FOVYZWRPNLLKQTVVUPJHILONKJEEGKKNMLOPPQQQNQQPQPRRRVTTRUTVWSRRRSSTV[^^^^EFFFGJMPOSUXZ][\[WUSPKKMLNPNMJFEB>BGNUUWYYXUQKIFFHMRX]_\WSWWUSSOKHJJMIJIMLPNLKMKFFJRYY`cbhg_]VOOHMMC>FHEHID>EOGJEFAKQOPJDHRP?<A?:<ELUYYWVTOMKKPRVXXRNLLLMNLKGDGIJKKJPSVXURTTTTQPTTTUWUTTTSTUTPSTUW[\^^``BEEGIKMPORTWY\]\YXTPMLGINNOOLJGEB@DFOSYYYZYTMIECEHJPZ_`[XX\ZTQNLKFGEJKKFCACABFHC?=AGUXXVZ[\VQHPLEHM@A999:?GMV\KLUWKISXUQKMPPIAA:77?CPWXRPSOQRPRSTUVSPMONMKKIHHHFEHGKSWZ[ZWWVVTTTVWYYUVRQQSSSQTSUWY[`^^^^BCFEJIKLNNSVWZ[ZWVSPLJIKMOQOLNIEECGKQUWYZ]ZRKF@@>BIP[__\X[\WRLJJJJFDFIGB=;===CEB=;<CV]UTXVUTOKIFGPGF593;>;EOW]OIX[TQVRMOKHOPNFE@9;=ENSXTRRRUWXXXVWYVQNOOMJJLMMIDBBEKPY\][ZY[YYVTWYXZVTRNNQRRSUVWXZ^]]^^^BBBDGILMNMNSTWWXURPLIHGILNQOOLJHGJJKRUYY[]ZTJC>??BHP[_\ZXX\UOHIKMLICCC@@;;@;<B???=<DTY[\YVUULLNTUPEE?>2;ECILVUZSTPQSWPKPGINQTRKI?;AHV[_YOORZ^\^[X[ZWPMPPOPNQQOMDA?CHRXZ[XVUWWWUVWWVVURQNOPQRRTUVYZ[\[]Z\AABFGJIJLJMPRTUTSNMLJHGJLNPPMNMKKLNQTTTYZ\ZRKBB@?CIPW]\XVWVRKHHLOOJHEFCA><CB?=;?DEEHOTXWQUSTJIPTRRIB9:9=DKPJ\T[WSPIPUTOQLNRUWUPOGCJNSX\WLLQUZ\]YUVWUOPPQUQOQPOGC?>BFMRVUTSRRUWXXUSSRSQOLMNPQPRWWZ[[ZYZYZBCAEHIIIJJLLMPPQOOMKGGHLLMNNNJJJMMQRRTTWYZYQIDAACHJNTXYYSONNMJIJOMNNOOKICBIJC?>DQRTSGDGFELLLDJGFIHQNRS^ZTPZUc`TRJJPTHMJKWRPT^`^YVWXVPSRPKINQRWXUNMPPQRPSTTSPPJCA?>?DLOONOPOQUWWVWSRPQNNJMNPOQSTTYUYYWVWUACDFEKIHHGHJMKLNMLJJHJIKLLMJHIIKLMRSTUUXX[WQHCDEHJKNRVXWQKHLNLIKMMPPQPOMHEIMEBCCRVWUCB?=BHEKCF>>?@JMZ_ffYRXZ_^OPIOUVOLHMVTOU`ca^]]]WPLLKGHKOPQUQJGJJMONPRRQPLGB>>>@CEJJKLKMPVX[YUUROMNNNNMQPQQSTSVTUVUSVDCCFHIIHGFGGJJJLLKLJKIKKLLJHFEGIKONRSTVX[[ZRJBCGJJJNTX][SLIIKLKIJLLMMLLNLGJNIECDRYZXHBEBKH@@FFD?FEDIZ`TSR[UWMR`]URUUTPMNVWSXcdb`_]VTPNKHGELQPOPKIGHHJIHIKRPOGB?>>>@EGFKJIJJPVYZYZUTTPNNNNPSTTSTSTTUTVTUUBFDGGHHIHFFEFHJJKJJKIJHJKJIGFDEHKLMQSUW\\[[SJEDHIGINUZXYOKGJJJGGIJMLIGKLKFELNMNMSYWVIDDCJI?>EA?CDGJIabZ_[\YOQPYZWPUV[PLP[WU\de`_^]UOLMIKHJPQKJHGIHFEIKMLKMNLF?=@ADCGGIJJJJMOUZ]][YYVRRPQQTURUTUSUTTSUTSUDFFFIGGFDDDEFGJJJKKKIJJLKIIEEFHJJLPQTVXY\\YTMJEECFGJTWWTOGHHGFDBDFKHDDJKE@@FS]]VMKPK@>BFCC<?NIGCBD@EYX\_chY]Y_^bTJJNYYRP[ZUSZ^c]VUPILKMKJKPLC@ACGHHIKNSOMOLHD@?EIIHIIIKIJLNUY\]^^]^[UTRRRSTTTVVVSUTTVRRSGEHGHJFEDFDCFHJJMKJJLHKKJIIFCDJJLNNPQUXXZ[YTPLHHEDDHNUVPKDBDEEBBEGHGBAGGC@?GU[\WKJKHB>CJGEA;NRCCEA<<WXW_ceXa_eVVLMKOWRPRc`VT[bgaPOJGLLQPKHJHA@AGMNMKMOSRPNMJDAEHLNMJIJGIJLPRX\^ab``]\UTRSRSUVWVUVUUVTSRRGIFIKIHFFDCFIJIIJLJLJKIIJIIHIGMMMMNOORSXXXUQPKKFBCAHLQTOHAAEFFFHGIKGCBBGBCDMRUVRPOOLB?GIE?C@MOG?MD:BFJLLX[fif]][GDKOVPPNb^Y]gjibRFEILNSPJHDFBAHOUTQNMLRROQNJFDFKPPPMLHHIGLMSXY\_abb`[YUTTSTTUUUVVVVUTTRRLJMKMIIHDBFFIJLLKKKHJMIHJIIHKLMRONPOQRTVXTSKJIGEDBAFJQSQHBBFKMPPPRRKJFFGDGHLRRSTTTTJA>GLDA?ANNEFLGCGHGOORTab`eeYROPPXRMR]_[[abeaRHEJPRTSMKMIEHNSYVTSLLLMLKLIGIJNPRQOLJFEGGOQSVZ\^`a][XXWVUUWTVVXVYWVTROONLLNLMJHHHHIJLLMLMMKLIIJGKKMLQRSROOPQQRSRRMIGFDCCAAELRTQJCELTZ[YZZ[UTOLIFGHNQRVYZXQKHFHPMMNPPOSOUXY`QNWXLNV_\c^X[USRYUTTTSNT\Ye`SKEJPUXSRRWWQSVWYTUPLHJKGEDFJMOSTSRRQNKHGGILQSUW]^]^ZZYXYYVUUVXZXZYWUSONMLNNNLJIIGKHKKMMNLLJKLJIKKLPRRTVTUPMNPPRQNKFDA?AA@AGNTTRLHIOX^]`a_\WVSPJGDJOSTWZ]WQOFCCHNQRNJRPO[]`fZWYWSVRZ]WUMSVMKSW\WUSLNVVaaRMHLTXVUUWZ[YWXYURTNLIIED@ADKOTRPQPRNOMLKHJJLPSXZ[\\ZYXVWWUVXVWZZZ\[VRNNMOOOMKLJJGGIJLMNNMMLMKJMLKMPPTVTTPQNNMOLMLJFDA??ABEENRTSNKJOX\afecZUQPKHCDFNWYWVXUWVHGBDKUVUML@@V\_`[]a]PNJOVTWKGNTVSRWXXZQLW[WUOJIMVWVXYVTVWUTRQSSRPLJFCACHORTQPOONOPPNLHHJNRRTVXYWXYYWWUTUUYY[\^[[TQNLLMLKNLKLIHIJJMNKMOOMMKLJKLLQPTUUTTRPNMJMJJKGGCA@EEDIORTTOLKMT[bec]WQPNIIMMKKX\URSY_[JHIFMTRRMKFBRW]]SXXTNPPNTTZKIQQRWXWZZ_RMX][VRNIMY[VY^XPPTRQPOSVRQKKIFCGLQRSQNKLLPNPMMKLMPQSRSRSTWXXVUTRTVY]_^`][WONILKKLLKLJJHIHJLLLNMNMMMKIJKKLOPRTSUQPOLIJKIJIGFDCDDFINSTQNMHKSX^b^\SMMPSV[\WTXYWUWZ[WKGMOPIHJQXOKOSZWPSSLHU^c\\ZTX\WOWXVXSUMO[[aYUNLLSVW[]ZPPQSRRRVWTKKLKIGIKNPTQMKMOOMNMNMNORPQQPOOORUWXTQSUX\]a__]XRLJGHIJJLKKKLIKILMLKNOPNNJKJJIJLORTTTTSPOLMJIKJJIGEEDCIIPRSPNKHMQX[^]WQNNOX[_`a]_\[\[[VQKINPOIKNU[STSU_\VRQKNR[^RYTY^cZVXZXRLOQQ]^_\RONPSTVXZZPNSUWTUYYTLHJLILLNPPQPMLNOLLLMNPQRPPPOLLMMPTVUSPPTZ]]`_`ZXSNIIIIJKLNMNMMNMLNMNNQPPMMLKIILMQQTUTVSQNKLLHIIGIGEFFGIJMOPOMKMQW[ZWSONLNSW]]Y\acaYYYXSSONNOQOTRQY^YTVX[LGPHS\^ZNSWT\a^ZVXWRHEJS``XXQMQUUSUUSTOQSYWUWX[UPIHILKMPRQRPPPLNIILNPTSSPOMLMKKKORTUQRQWZ_aa^\YWPLIIHHJKNMNNQPOQPPRPQQQONMMLLKMOQTSTUURSMMKKHGGEFHHGGHJMMPONLMOU[_YTMKLORUZ\WSX^\WPVZYUTQKIKLQVWSXV[UTUUGLOLX]^]IOZYU`a_RUWTHKKL]aUTMMTWVSQRRPRSTTUWWVZWRLIIHKMMOOPQQPPNMLLOSWVSQMLJJIHJLSTRRQTV\^b`^\YVRNKJHIJNOPRSTSURSTRQRQRQQONPONQQSTTTTUTQPNMHGFFEFGHHGIMMNOONMMPSX\ZSMHFLSZ^^[TTTQKJPbgaZMFABBCHJNPU\NJKIJOSOPJUTGO]\X[SVOPWWSTKHRYYTPPRTVPPQTVVUKMPPSTVXSPJJKKLLLMMORQTTPRQUWYXTRMJHFDEGJMOQPQUW]a_^]YXVQNMMEIMMQTTVUWWTUSRSSTUQRSPRTUTUTSSUTTRRPOMKIEDDEIILKLMMMNNONNOR[\YTLIILV\``^XUSOLKQdikbLCBDB>DJPOX\IAFLKMNNJLNTKI[[^SNPJJPSZWKLQTY\XWTUSSMNRVXSGEJPVVWXVSOLKJLJJLNQRXTTUTWW\[YUOMJFFBEEHLLOQSUW[]^^ZYZUSOQOGHJOQTVXXWUVUTSRSSUUTRTUVVWWTRRQRUTTSRMJGGDDDHJLLLJKLNNOMOORX^ZWQOPQV]^]^ZXSQMNUbeeaL?>?;>JOXRIIIGLUBH=CRPQVLGQQONOMMKKP]\PQYXbda_[RUSRSQUYQFDJMSVXYUTONMJKILMOTVWWUTVVYWXWTPNLJEBBEHJLLNPVV[[\[ZYVUVRQUGHLMPTRSWWTUURSRUVVVTUVWY[YXWUSSTTUWSPNKIHFGJIKMKHIIINQPNNOPVYXUUSSU[][[[XUROOPV]_\[LFC@?AMSXSMIIELRAIAIPNNKEFQNSUQSORQU`XNOVZ_\[]YXUTUYUSVRJGILRTVUTRMNKHHKOQTXWWUTUSUWUVSRPNKJFBBCEHIKNRTWY[[ZYXWVWUUUEIILNQRTUTTRQPPRTWTWTUVXZ[[[XVURVVYXWSONKMLNOPNMKJIGJMNPNLIKNRSSWURT]^[WSNJORRURVUTVJHJHNMMRVSVQWUJK@DFPJOBJFHKFVdghaZY[XTONKOZYTSV[]Z[[QPUTLFJKOQTTQMJHGHFIPUXYXVTRQRSTVTSRPPPKHECDGHJKMPSUWWXZY[[XXVUVFHHKNPPRSRRPOORTTXXUVWUXZ[]XXWVUVZ[YXSQNPPNPUSSOKHIILNPONJFGHLLOTUST_c^ZPIKPQQSTSRRTNJFERVTUQUWUc[NL<?NSHKCEFBGIZbhfY\Z`ZSQTOOX[RNT^bb`_RNTRMJHKOQRQLIGFFFFJPUWYYVSSQRTTTSRPOOOLGDFEGJJLNPRUTXYZY[\[YYVTGJIJKMOOQQQQOOORTVXYWWVY[YXZYUVUWW[ZWSQPPORSTUSNJHGKMQOQNKECGGEJQQOT]ba^SOQQOMOOPPQPPKBBUZ^`_USO^]JPHJSFAACCPQVTheYVKQQUWWTXURY]ROQZ_``]UUWQPMJKKPRPLFDEGHHMSVWYYXVSRTTVVTTRROOMJFGIKKKLOQSUVWY[Y[[[YUUTHIJKJLOOPPQPNOMOUWWVWTVXVWVTVTTUVXXXXUTTUUVSUURPMJKMQSUTSNJHGHFHMQQSWZ\XQOQPONJIJNLLOMGEVWVYZ]SYebMTOFHILFC@LVRVa^PRPXRNTUV\VUWWSOVVXX][WWURNNKKNQTOMGCEHJKNRVXXZYVUQRVYWVUVUQOMJLKMNMMMNRTUXWZX[ZZUVSQSMKKJILNONPPPOMNOTWWVTUTSUUUTSSSTVVXXXWXXZXWVUTPQRQQQSWYXVSQONNHJOPQPMPOKLNPQNLGAABBDMNLMUSMO[glg\\[TJME@CB;9LUFQQM;CNUQKKNZa_cbed_`_TPTUTNKGIJLMPRVRMGCEKKNQRSPRTTUPQRUWYWXUSONNOQQQNNMQPSTXYXWZZYYURQPONLNKMLMPPQSRPMLNNRTUVRRTRQQSRSUTTWXXXY\\[[[WSTQSVTUUTZZYUVVTSOLIMMSSNMIHKMQNMHFBBA>AFLIKSLJOaihk`[]ODGGFB@?AHRNIBKDENSQPQPUZ`dgdghibSMRTQJFGGIMOTSVQLGEGJNORQPOLOPONONQVYXWVRTQQPSTQQOOQQTVX[ZYVYVSQPMLMRQPMMMOPRSRQNLKNNSTTRRPLPPOQTVYWYXZYX[Y[ZZ[WVQTRTVQRSVVTRRUXUSPMLRVWSLKIJMIICDDFHD??BA@AOQQQ\^`]^^YTCA@E:>FCLPGC:?@FQLJJJLPX[]ffgkjbQMRSOHEHJKPQTVTOMJHKOOOONNJIIMLMMNPUVXXTSSSRTVVVQMMNTVVYXXXVTSROLLKJRRQOPQQQSUSPNMMMMORQQPNLNMQRUX[[Z\[\[ZZZY\ZYWUTQNOLOPQTPOQUWWTPONOTTLGDFIJEB>>?BEEABGCCDGKPR]XWZ`_VVGGCD=AFDMOKJADEDSPQONLSZYW^bfhdZOKPNJFIIPORQTSQQPNMOMNQMIIGHJORPOPSTUVWURRRTUXVSPLLKPQVWXXVUSROMMKHHTTTSRQQRUVTSONNMOPPQOMMLNMQRWZZ^\]\^][YZZYYYXUSOLJIIKLMNNOTVVTRRPQONE>;@IIFC>=:9:;;@PRQKCF?@\_ZZSRW]GQRQMSSN?BGCOOPMQU]VY]bbUNLQ[]ZTMLJGGHIKSVPOQQQOQTTPLLMJBCGIMTUTRRUVUVSTTRUUWWUSOKILMQTVVVSUROMMKIHIUVXVUSUTTWVSQOMNQSRRQOLLNQQSX[^_\^^ZYXZYZXZYYWUQLIFGIKLNPORQXUXVVRQJA<9<FLHA@><<?;9>OPOK?=57W^WXMUYYIQSXNPSIBEFFNMRPRS]^\bdcTLJNYXRULJIHGJKRYXTPRPPNRTTNJILHD@CKOUVUSSUVWUUQQSUUWWVQNMJJKOQRUURRQPMJIIHGWWYWVVVWXZWTTSOOPRRQRRONRRRUW[\]^_\Z[[Z[YZ[XXTROLJFFEHJNONOOSY\YVRPJE>:?LOKF><=@ECABHNMKH?89Vc\[TTY\LOLPMOJG87>AONPKRS[^ed^YUNKNZVMMGHMLLQUS[[YUUSRRTUSNJJKIDACJQVUUSSUVUTSPPRUVXXVRNKIHJKNPQRRQPOKHIHGFVVVXXUVY[[XXUSQQSRRQPOQPSUSRTWYYYZYZXY\\[ZWVWTSQLHCDEFKNRQQQRVWVUVMJJHCENQPJD=?BEDBFHJLJIH:=Y`VZRW^UIGNFFHML>7:@PTSKOW[[`]VNNOJKRTMIDBJIJMMPSZWXWUSOPQOMJKLLJIEMQWVRQORSQQMNORTUWXVSOJHGHIKMPOQPNNJJGGHGUXUVWWXY[][ZVVURVQRQRRRRSSSSQQSWYXXXZZ[[ZXWTRTQPKFEDEGLQWYXTNMNNUTOLNOKLSVTNHCEFEDEHEGGDHD;D__cfXUWYOILKQUTO91>;JNRO>DJHNOIHJHG@=@CDC@CEGFEGNQTYVUPMLMOLKKLMNONRUYZUQKKKMMMKMQTVWXXSOJFEFHIILNPNMKIJGFHGUVVZWYY[Z]\]ZXVUSQPQNRSRRTSPONMRSWXY[[^ZZXWTVTSPLFDDHJMSX\[SLFEFNPQLLQNQXVROGDDHGGHHDFFBFHDE[c`gNMVRLNOTT[[T<7=:KOSN8:EFGFEIKHB>8;<>??ACB@@FNPVTROOMKNOLKLLPRTRUX[\UNIGILJIKKORUVZXQKHEDFGFLKMLKMJIHGIHITTUWXUW[Z\\]\YYWSSPPQQSTSROPKIJNQWWY[[\[ZWUVWVWRLHEFJLOTWY\UMECEKONNLIKNTVOHC?EINHDDGGEGNNJM\_a^FCMRIFMO`bZW6;>GFFGHCCHFHGJI@>652459<BFFDCDIPWXWSMOPOPRPQPQRTTTVY\\UNIHKLJLMKOSVYXXSLHBAABEGKKKLJJJKHJILQQTVUVVXZZZ\\ZZXWSSQPPSTSPMKJIKKRSWZZ\[ZWUWUXUVSOLJKORSST[[VKGCEILMLIEDHQPMHBCDIOHCBEDDKMHKSXV\]IQWPNHOM^\]X>5<EEKJIDHLHFJRK>:6656<@GJQSMKKSSVWTRQSSRTTVSUWVWWVY[]ZUNKKLNNMMPPQUYXVRMFFDCBCGJNMMKLMKKMNNOQPRUSVUUXZ\[[XVUSQPQSRQPPMJHILOQSWZZ[ZYYTTUVTROPPNORTUVWY]ULGFDGHIJCBA@HLNNLIJLJHIHIDBFFFJSfcWU\be`VWZXGFPPGBABIFSQINLFJNYY?=?BDILORVX[Z[\XVURNPTUWVSWXWVXYWYZ\[\YTNKMNPPPPRUTUTTUROKJECAFHJMNOLLLMOORQOQQQSRUSSVWXZZZYVUTSRTQTPNKIGILORUUUYYVVTURSRPOPPQRQUWWWX[\SJCCCEGJKDABAEJKNMLJKJIJKKGFFBEFNde]Raec`VSWSDCEOHFHAKLXTJPOOQPWXC=CFPPSVWWX\cec]TPKLPQUWVUUVXXZZYY\\[YVRNLKNQRQPTTSSTRQRONMHGEFIKNNNOLNNRQTUNORRQRSRTUUVZX[XWVVSTQRQNKIHJJMNRSTSVRSSPOOQPONMPPQOSSTSXXYSJDDINMOKJGDGILKLNNJNJJQSPHIJFIGSif^TY_f^MLPFJBJH:;A4AGI@DKMOLRXTC<<@QTTTTTRV]dc]RJIKPRRRTVUUUX[]XWX[WWURMKMQRRRTVTVUSSNRPPOLIHJLQOOPNMLOSTTUPQOQQSSURTTUVWXXVVURSOPNMIJGIHLKOQPRQPNNJJIKONKPOQQNNOMOSTVRNKLPTSSPIFCGJIGIQRQRNMRTKKPPHJMQabZT[]c[GJIGHAJHDC97DKHCKMLPRUWTA?<BMUTQTSOPVZ^]TPMLNPMQSUUPRUXXVSRTRRUROJPRTUVVSVVTUSQOPOOMLKMMQQOQPNPQRSVUQQQSTSSTTUSUUUVWVUSSQPMMJIHGFFIJMQONNMLHDBCDIKOPRTSPLHEDKNNOQWXZ``XPGBCDEECHV^][SQRPJKRVXUSXMONPQONJ9??>>;AHSXHSTVHNWWUQQXRZSNMPNSWVVWVRNQX[YVOLJMLOVZRNKNQSSOPPSRUUOKNQUXYVWYXVWSRPPPOOPRQQQRPPPQPQQSTTTSRSSTSVVTRTPTUSUTQPKLLJHIGDFEDEJLMLLHECA?@DHKMPTUYRKCA@EGILV^]`cc[SD==BC@AKYa_]^WRSMLSV[[VWOMMJLONK:>C?<9@IRZKLORKLX[WPMQPVSPTRORYXWWYUOMRY\[QHIJLRV\SOHKMPOLNOQSTRNLOQUWY[ZYXZXUSOPNPRQTTSTSOPQTRRQTUUSTTTTTTVTSRUSURRTSRNMJJIIJFFCABDJHIKHFA??>ACGLMNRXYUHA>@AFDJV^```a[TD==?@>?KW][Y`aYQFHROZbUWSNJJDLLOICGE?BDHINJJDBPNRUVONPRUMOXZPLOTSURRUUPPYWPJFKORUTRNLJONNLMOSQSPONOQTXY[[ZZYWVURONORTUVRSPPPMPQSSTUUVUUVTTTUSTTSQRVUTSQONJJIHHFDD@ADFGHHFC??>@DGIKJOTWZTI@>ABBBIU]]]\_]UF?>A@>@EOURU_^YOHLQSZ\WUPRKHEGEIKOJID>=DMPMTIFPQPWXUWWRSNUXXLHMRTUQTWWTRWYSPOPSTRRPPMLQQLPPQPOQNPQRRTTVUYXXXWYWQOMPRSTUSQPNONOQQSSVSWUVUVUTUTUSQTSTSURRQOKKJHGGFDBDDGIIJEACACFGHIKMPUZZRKB?B@?CIT[\\]]^VNGGHD@:?KLLPPPPOTT[b`]XUX\NNONLKMPPKE>9?HNHMRRCDNTa\][WRY[VTFFNRW[ZWSVXZ\]\YZ[YRKJIKIIKMRPRQONPRUWYWTWRTUVYXXZXUQPQQSRTSRNPMOOOQQUUUXUVWVUVUTUVRUUTVTSPQPMMJIGGGECDGGHJIFEBDFGEFEKLQTWXOHGDDDDEMVZZ\]^\UMKLJEA;>ILJMHJKOWY_bY\[T\ZSNOUUTSPPP>B=9LFIGOJCKRT^c`YTVZ\RNIJMR[]^WQPY_bfca]ZWPIGHHEEEIMQPPMOOS[^`ZUSRPQSTXY\XXRSSQTSRSSRNOLNONPTTWXWWWWWWUVWUSTRVTTTRPPNNKJKIGGFJJLLLMKHHFGHHHGJLOPSQMJEFEIGILUZ`_]ZWSJFGFBA>CJMONJHLQYX__VYaXZWTOGNWMIGS[NH@>MJBLSPOYXP[aVUX]UTOMONHN`_`YRQTYehfbZTQNIHJHFBCFKLNPPNOU\`a\VSPQPQTWZZZVTPSQSTTUTROMNNLPSQWXXXXYYVVWWVVVUUSSUSQQOMMLGJJJJLMNNPPOOLMKKJJHJLJNOMMLIGGILPORT\_a_YXSKHILGJIKOPMJGJGKXW^\QV^YXUNKKPPTMORXLLAGOK@MRTQXVUUVURZ]SONNPNIKV\[ZRMIP^b\YSOMLJGLKKIHHMLLMMLPS[^^[WRQPPQSVXYVTSSUTUVUUUVQQNNKPQTUX