P5
200 100
255
?BIMLP]\TRbb^VWch^PF:IPGIQUGBXf\WUQYXG=?CLPUVKCDEOQKIGCDIMLLOX[\[[ZXUQORUTUVTQSTWZTOHDDBBBCFNQTVVVVROMMNPORQQSUUVRQQTVVXWWWUXUSURQQPOMONLMMLNOPRTSONKJKJLKMOPQSRSSTTTTUSSTSTSRSSRQQRSPPQOOQNMNMOPOOORORQFEEBIP[`ZS^`^\VZ\USOGKKPVIDDBGJKMECHJFHGGCEKMJGJNWWMIFBBFIJMQ\b_\___YRPSTRRRTUVYZYWSIDFEDCDHKRTTUTQNMLKNPQOSRSUTTRSRSWXZ[ZYXVUSSSRPPOOONMONNNPPQQROQPNIJKLOOQQQSTUSUTRRTSVVTTTRSSPRSROQSRQOONMMNNPNRQRSQHKCAKR[_^][ZYWXWULLPKLQNTJEGBFFIKFABCINLKDHNMGFGIPTMGAD@ABEIT_da__cb\VUTSOOPSTUXZZWSIFEGGDEIORUTTQPNMKMNQPRSRUSSQQQSRUYYZ[ZYWRTUSQOQOPROPOPNPPSQRRQNOLMNMMPOQSRUVSUUTUUTWTTTSQSTRQRPRRSRRQPOPOPPNQQPRQROLLFENSYX]\NPOUaZOEJSSNQZ\ULGAAEIIFB?=DDFNNINKEEFGJMQJHD=>@CEO\a__^`_]XUWUPNNOQSWY[WRKGGHFGGIMRUSRNNMLLNQRQSSSSTSROQPTUYZZ[XXWTSRRRRPRPSSRQRQRPSTQPSSPQONOOOQPSRSVVTVTWUSVVTUTRQRSRPQRSTSSRRQSPOQOPRTQSQSROLNPQX[YZOHIQZSHAHQTTMY`YTJ;HRKFCKH@CCHLONNOJGFGIMTRGC>??>ALUYYYZ\]\YVVVSQMLMNTXZ[UQONNJIIKPSVUROKLOPPRPSRUTSTSQPQOPTVVXXXWUSRSRQRRQRSUVUUQQSQQSSSRRQRPQRRPSRRUWVUTVUVWTTUTUTSSTSRQRSRTRRRQTQRPPOPTSTTTPLUUQQSVRVTODINLNHBHNRMT_SJOGVa_gbbYL@>DKVYXYWPMKLQXSDBHGA>CFIJNSWXXWVVVTTSPNLMSW[][VVVTQMKNRVXVSPNNPQSSSRTTTUSRSRPPPQSTUUUTTRPPPQQQPSSUUUTVSRRSRQUSQSTUTUSTRTTTUWVXXUTUUSTUSRSRTSPSTTTURTSTTQTRQSQTSUTSNR[WRURSSSXQGHOORWMLRNKNVRIPLUeifaaXNJEGKRSY[UWOKQVZOCBKKCEIEADHPURSSSSSVWWTONLPW[\Z\ZZWQNLPTXWURPMOSRTUUTUSVVTTTSRQOPOQTRRRRPMMNQPOQSUTVUUSSRRQQRSTTUYVTTSSSTTTWWWXWWWWUUUVTTSTTSRRTSTTTUVTUUTRTTUTTTSURXb_VQKNUTVPFO`YTWW[PFFILUUVY]dmiZWTUNGFFPRUSRUKIZ\ZQDBEIFJKHAFKNPPNNPSSVWWTPNNPVVYYWXXURNLOTVXWSPMNRRVVSTTTUTSUUVSQNMPRPQQONNNOMONNPRRUWWUSSSPQPRVUUWVWVVSVTWWVXXYYYXWWUVUVVSTUUTTSSTSTVTVTRVSUUSTUTWVT\^dc_SHLU[WPLR][PNUTPIOMLOMQQZgjd]\XULJJJKLLNQSIIWWUOHGKHGFIEBEKJHHHJOQPRSQPONNQRSQSSRUUONJMSXXWSQNNRUWYUUTSQQSSTTSPPNOQQQOPNOMKNONNPQRRSTSSQQQQQSUWVXXXYXUWVVXWWZ[ZZZWVWVUTTUSTVTUWTVTTWVWUTSTUTTUUTSTSfdb``ZPLZ[RTRRMC@CJF;F^ZRTKNGTfbccaebZUPPC?DIRTEEPSPOORPNJHFC?@EDBACFJMNNLJJLOPPONNMNNQPOKLOSUWTTOMQUVYZXVSRRQPPQQSPNPPRRRQPNMMMLNMMONOQPRRRQRPNQPSVXXYYWVVVVTVWWWWZYXWUUTTTTUUUWWUTTTVUVXXUUUTUTUVVTRRTgcZZ]\PSVRWSMLIHA?D=8JdXRQKOLS]fie`bdZUVUF=EFOSDDQTRPMONMKGFB>>@>@>=CHLMKJFEIORPMLLLLMONNMMPRUTQSQPSWXY[YWTQOPOQORPPOOQTTRSQONNMLMNMNLNNOPRSRQOMNSRTXWWWVVYVUVVWXXYXXXXUTUVVVVWWVVVUTTUVUTWVVTUSTTSSUSTSc`UTWQNPGLRPJJD>AFE?=FZWSQORTZdd`d^ahPGSQKINMJOHJSUSOKLKJIFFFB@@ABC@CHKMLJGEHOSPOOOPPPQONMMOPRRQSPQSVYZ]XYVPOOOOOPMOQQSSTUTSQOMLNNMNNLNPNORSPPOPPPRRVUWWWWWVVVXXWVZXYXUVUUUUVXWWWVVXUVVTVUUTTSSSSURRSSSRZXQT[PGE@FNLOND?<BFC=APOJLOMPVZSRUV]aOGORLILFFEGEQPJMNONOMNKKLMKLLHGIJLMNLHILRUTSUUTVVSPOOONNONPPPNTVY]\[ZWQQOOMNLOQRSSUVUTRSQPONONONNOOQQRQRQPQPPSSUVUWYTWUWWUWVVVYWUSUSRSTVXYXWXWVVWWUVVSSTSSRRRSRTQRRJLPW]V@:<B=AMFC<;>DFB<BE@HLLLED=7CKCBMMJQMLH@@?BBIGAFUYVVXVTY^_\WTNMKJIJKJJLQWYWWVX[\][WQRNPLMMKNMMSWZ^_[ZYSQPNMNMNQUUUSRSSSSRRRQQPNONOOPRSRSRRPPOQTSVUUWXWWWUTVTUVVVSTRRRSRVXWXXYXWVVVWSTTSURQRSPQRPQRNBEOTWT@;>C=@J>;>?AGGDA>A@GMMG>BB8CIHJRSNPPKGDB@AADEDHSUVWUZY\_df_VRMLNLIHIIMSY[ZZ\ZZ__]ZUSPOMMMLJKLPTZ[_\]YTRONNLMPQUUUUUSQTSRSRSRPQPPQOQQRSSTQRPQQQSTUWUXVUWVUUTRTTUSRSQRSRUWX[ZXYWVVTVURRSRQPQPORQPPPO?>JSVPC>=<9@A:49;>:8AD:98AFGHC<=>HILR[\SSNGJLEEEFHKLNNPRONSXY[_b^TMJLNKIHGFJRX[\]_]_``a\WQRPNLLLIHJMRVXZZZXVQPNNMOPTWVVWUSRTUSQSSSSRRSQRSRSSTRRTORQRTTVVVXVWVTTTSSTTSSROQSRSUWWXYYYYXWVUUSRPPOOQPPSPPOON=>JUURKJA>?>A@<A?B;;AGE<>GBFQIBCDJFNTSQQOHCDHLKHDHLGGJMPIHNWYYX[YSLHLNLFDAABLUWZ]_``^``\XTPONMMLHGGKNSVVYUVTPRLMMPSTUXXUTSQRSSSRSSSTUTSRTUTTUURTSQRSUUUVVWWVVTTRSTTSSSQQRRPTVWXWXZZZXWXVTTRROPRRPOPPQNNPCFQUQQSUJKNIFELHDHEA<BLMQSJKZSIMQRMQO>>EFC?=FUXSJDEABHIEDGMVVVWWVQJHHJID?<=?HQUWZ^_^\[ZZVTQONNMKJGFJPPSSUTTROMNMNPRTUWWVTRSQQSSQPRTTUUVVUTUUUUSSTRSRSSUVVYVVXTTRSQPSQQQOPPQUVVYYZZ[YWVUUSRRRPPQPPROPRPPNDERTPTUQFJOKC@DADBDF;=BJNLOLUOAHMKJNQFCGFEC:DU[YPKJGHHE?CHPWUVYYUPMJHFDA>=>AIPRV[]]][YXVTRQNNOMLJGGJPOQPQQQPNKLLOQQSWXVVVUSSRPPQPRSVVUVVVVVVVUUSSSTSRSTUVWVVURUSSPPRQNPOPOPTUVYYZYYXWWVUTQQQPQRPNSPQPOQOCAPWZYRJGHNK@?:>HC=D@C?EKGHMQEBB>HJOWOJDCHI>>LTVRQOLGBB@CMUWWY\[YSPLGB@AA@BHNRSWY[[ZXVTSQOOLJKJIHHKMOTSRRQPOLKKLOQQTUUVUUVSRRQQQQSSVWWYWWWVVXXWVTTTRSUSTVUTVTTTSSRRQPOONNPQRTXXYYZYXVVTSSQQPQQSSQRQSQPONCDPU][RQTSSVTPELPE<GEE?FIIJRUIFHCLUUXPJIJDFDBKOVUOMKEBBEIOTQUYZYZUSOIEFGGIKORRRUWZYUQPOOONLJIFHGGKNRUXWVQPNLKLLMORTUUUVWVVTSSQPQOQSUXYZYXYXYYXXXWXUSPRRURRRTRTRTRRQOONOONQRSUXXYYZZWUUSRQPPQRQRTSTSSRRPPAGMNWXZ\__`chgZZ^OFHDFBB<HXWWPEITYZZ_QNRSB@DFLSZWOJIGDHLPTQMQX\[[USPKJKMPQTUSQRSWYVQJIJJOOLJHDEEHLNUYYXUSQMLNKKMPRRTTUUXXWWTQQOOOQRTWXYYZYZ[ZYZXXYTTOPQSOQQRRRSTSPOOOMNOOQSUUUXXWXWVUTRQOPSRSRTTTSTSURQRHMMOTY_\aeiheaUUZUKIHCEG;F[YTLHLSUXWYRQUTIEHFLV]WOIIHJMNRWTMQY_^[TRRKJLPTVYXTQRSUUUPHFGINPMIHEBCGJOVXZXTRQOLNMNNPQRSVUUWXWVSQPONPQQRUWYZZ\Z\\\\[YXUTPPOPNOPPSTTSRQQOPOONNORTVWXXYWVTTSPONOQQSTUVUTUTTRQRIMQRXZa`ckmc[UHJQM@B=AC@=EUZUSRQOT\VRRUQQRMNNRU[XNMJKPOOQWUOQZ_\WUURMJKORVYYWUPPRTUQKGHJNONJGDBCEJORUUVTTOONMPOPRQTTTVWXXXUSQOMLNOPRVXYZZ\][\\\ZXYVSPOLLLKNOQRSRRQQOPPOOOORTUXZYXWUSQRPOOQPRSSTUTUWTTTSRIKRWY[__\_b[UTKFCC?B@IMKNMOROQSSRRTUQMMHHJHIMRRWWTTNNPPQOSQKMTZYVXYUPMNPRSW[]ZUSTWUQLHGIMONIGDEFFJMOPPSOPONNQPNQSRRVTUWVVWUTQOOLLMOSUWXY[Y\\\\\ZXXVSPOJKJIMNOPTRPPPNNNOOPSSTUWYYVUUSRQOOOPPRSTUSXTUUTTUQNQSYW\ZZPNVXPKJE:@JEJS\\^VQLEISOHGIRQE?DE=@BDLMPX[[VOQQQNNJFINRRW[_[UQRSQRW]_]ZWWXVRMHEGJMLJGGFFHJJMNNQOMONNOQRQRUSSUUUUUUTSQONMLKNQSUWZ[ZZ]\^Y[XXUSOOKKKJLONPSRQQRONMPOQTUUWWXYXVURRQNNORPQTVUVVUTSSTTRQQORZ[VWPOJPPLKJAIJDIX`[b\SIIFGMKJITUB<@CA=?BILPUYYURMJNLGCAFNRRW_b`[USVTRW\\]][XUURNIFGLNLLHIHIKJLLOONPOOOPLNQOPRSSUUUUTTSRQOKKJKMNQVYZZYZ\[\ZYWXUQNNLLKMLOOQQRRRPPSQRQRSUVWXXYYWUSROOPPQQQTUUTVUUSTSRSPKLP]^TNQREI[UOPDFCGLYgbdZHFLD<NUTQNN@<:<@;=BFJQRRSROIGKGA>?EQWVU]``[UWZUPQTVYZ[YVURPMLMOQQMLJLMLLPOORQQRRPOMMLMMNRSTUUQQTSQQOMKLMNOSUYZXZZY[Z[XVXTPRMLLKMMOQRRRRSPPRRQRSSSUVXYZYVUTSQPRQOQSTUVTVTTTUSSSOLNLSSGAIHIMPPSWLONOQT\aa\TPTNDMOTUSMMLC@?<AHIILPHFIIIJJGD?=EPUQQSVXTRUVQLKMPRVXWVTQQQSTWVWRPMNLLQTRRTTTSSSNNNKJJLMOSRRQQQQQQPONNNORUUWZZ[[YZZVVVVTQQPNONMNPRQSSRQRQQPPQTTUWXXYZYXWUUSRQRRRUUVVWTTUTSSRUNPOMLH:;DEIHAK\XWWTOMMUXVV^]YNFHJSRUQZYJEBDHKLKMOA;AFLLJGC?<EPRNKLNNMNPOLHEGIMPRTTSTVXYZ^^\ZSQROOPTUXYWWVSTQOJIGHIKNRQPRPNOOQRQPPRRTUVYXYZZXYYWUVURRQQPOPPRRSRTSRQSPPPRRTVWWYYZYZZYWVUSTSTVUUVWVTTTSQRQQOQRQMH9<@EE>?ERQ[WRVUOPMKR][ZVMORZ^[XVPJHFJJFHKOL@=AIMLJF><=DRSOMLNKIJKKIGGEEIKLPRQTUY[\_``[XWSSQRUX\\[YXVUPNIGGGGKMNPPPPPOORRSRRRTUTWYYXZZYZWXUVSTUTQRQRRTTSSTTTRSQRSSRTUVYYYZZZYWWWWWVTWWUUVWTTSRRTPPRSUSOLG9=?><<CDIQXRUb^PGLHNZWZYQVT\f_YNOQQOHHHHHMMABDJKKKC@9:BPSPPOONMJGFFGIHFGHJNOPQRVY\__a][YUUTXW\]\ZYWUTPNKFIHHJKNPPPPQPPPSTUUSUVVXZYZZ[XZXWUTUVTTTSRUTUSUSTTSTRRQRSTTTVWXYYZ[XXZYXWUUUUWWVVSTRRPQNPSNOJECA?FH@9?IDEHNJJHFJPUTSROOOIOS[d]XQS[_ZQPPFACEA@GLPMGCA96;HLJMSSONIGEEGIJHFHKKLNNQTVY\]``]^[XVYZ\__\ZUSSPNKIJJJKMNPPQQQRRQQTUSTVWXYZZZYZZYXVVUWUTWUUSUVVTTVSTUVTSPQRRTUUWYXXZZ[ZYYYWYXWXVVWUURSRRQOPPHHB=><IJNHACHC>DMH?<6CVRUXPJIKFSZY_^VVY^c`[TSE<BFCBLOPNJDA<7:DDCIRTOJJHGEFJJKJJJJIJLNRTY[]`a`a_[YZ\_\^\ZURPNMIJIKLKMLMNOQQQRQOQTSTUXYWZZYZZWYXXWXUWXVYXXVVWWWWVVUVURRRRRUUTWYZZZYZZXXZYYYVVWUVUURSPPONNPKHA89<LKPLAA?DAB<::>=JZTUZXHBORSOSY]XVVVZ^b][MDHNMJKKJJMIB<9=CABHPSPMJIJHGHJLKJIJIJNPSUVXZ^aaa`\[ZZ\[][XSRNOMJJKKKLLKJKNPNPQPPQRQSVVVWWWWXXXWXZYXWXXYZXXXVVVWUWTSTUSQRQRRSUVVXYYYXZYYYYYWVVVUVUSTPRPMNNMNK?99>LQPM==;C=;8;?;=KTVZVVQJQZUIQQXXVVWSYac`PKIMSQKLHGKGA>>ACCDGMONOOPNKJKNOMKIJLMOPSTRUX\]b``[[Z[Z\[YWTPPNNNKMLLLJJJJKJLPPPPQRSTSUVTVTUTVXXYYZYZ[Z[]ZY[XWWVTVWUSTSRSRRQSTVUUVVXXYVYZYYXWVVTUUSQQOOMNLOOOFDGFT[UTILKRRRVTRSSOFFPNQOBN^^]ZW_[JDQUVVUTSRMNVXVRHDFIDCBDFEDCHKKMOSQMMOPPMKJHMNNOONOQUXZ]^^ZYXXZZZZVQPOPPPOOPONLIGGFGKLKLPOQUTQRRPRRQRTVXZY\[]\]\][\ZXXXTXVVUTUTRSPQQQQQSUUVWWYWXYXYWVUUTTRRQOONMNMPOOIHMP]_VTQVTYbeid]``PBBEILJ=RcfeYY]U?;KSSPPOWXTS^^YSEFGIJJFEFFDBCDEMRSQPOPQPLIJJMNNKIHMMPSUUZZYXYYWZZYTSQPQRRTSRQNLIEDCFGHKKMOPQQPNNMONNQSUUYZ]\^]^]_^[[ZZWXVVUTUTVSPOROOQPRRSVUUWWWWWVWUUTSRRRPPPNNONNOPKHNNVURVLRRZea_f_]dT7:CD=IJZhg`\\b[FCFDIIIJVYXZdaZRHFJIHIJGCA@ABDDINPONQRRPKHGKMMLIGGJKOQQTUUTVVWYWWVRQORQSWTVUQPNHEBADDGJKMPOOROLJIJKKNRUVX[[]]_^\^\[[ZWWWVTUUTSRRRPONPQPPQRSSSTUWVVVUVUSSRPOQPNOOMLMTRMINOMNRVQONYeYZ`bciP4=;<<CQ`d`[]ZacMJF@FGEGT[Y]aaZRHEGGBFIHFBADDCDHKKKKPTSOKHHKKJFGEEGJKMLOQSQSSTTTSROOMPSRWVWVTTOIFEDDDGJJKMMONLJIIGIJMPUVXZ\\__^^[^[YZWUTVVUTSSRPQQPONMMOQRRTTVUVVVVTTRRSPPQPNMONOOOOPOMIINNTX\XR[aZXXUTXRNLB?;BFLLPW[^hdVRPKPOJJLKQQWYTPHHFDABEFKJJJJIJJKKIHMQTPLLKJKIDEDBIHLKLLNNNMPQOPOMMNONSSXWXWVTOKIHEEFIJKKMLMLIIEFIHIMOSUZZ[]^]\][\YYXUTTTSTUSUSSPPPOOONOOPQRSTVWUVWTSTSQNPONMOONNONLHLNLLQUSY`ZSV_[^]YNKTRLFIIC>HDNYZ\cb[TNLSTKFGEHJQQQOKHHFCBADLRQMJKMNLKHJNQUPLJJJGEDCDDHIKLMMLONNMMMKKHKJMKPUXXYXWTROJJHIHHKJILLKJGHFEIHILPSUXZ[\[[[ZYYXVTUWSSRTTUTTSRPPNNNMNOPRQQTSSTVTSSSQQPOOQOOQOPQOFDJOOPXbY[X[`^XTURXO@LPMURDBMXVJIYab]ZZRNOQPLIKGDGGJLOPPLD?=@KQRNJLONNMLKLPROKFHIIFDEDFGLNQQPPPNMKIHGHGGIIKNRTWWWWTROMKJIIJIHIIIJIHGIGFJNNQQSVY\Z[YYZVVUTUQRRQTRSUUSSQQRPMOPOPQQRRRSSUSSVRQPQQPQQPPQQQPPACIQNLX`[]UW^]SQQPVVCHPPRE9EPRSIJ\dbc[WWPPQQMNQFAACEKTVZRIC?EKOQNJMSQLLLJMQOMICDFEEGIJMQRWXXUTTROJJGFDEEGGHMQRUVUVURQNKLJHGIFFHGJIHFGIJLMOPPSVUWYXWWUVUSSPRQPQQQSRSSQPQNNNORQPQPSQRTTSUUQSRQOQRQOPTSRRQP>BFGGJMSOX[[YPVSZ^[Y]UMGCDHJOTOOVNAFCKWSOXYSNONE?AEFLV_`\UKFHFILMLQSQLIJILOOLHBBDCDJNSUW[_^\YWXSNKGFEGEFGFJLPPRUTTSSOMKJIHGFFCCEGGGJIJMONRQSSTXTVTWTRQQQPPNNMOPPQRRQSSQQQOOOPRQQRSTRSUTTTSTRRRSQSSTTTTTS>CCEFKMNJQ^^UOWZX^b]]UGHLLJQRPTWU@;C<IVQPZXVRSQHCCCHLY`daWNKGEIMNPQROKHGHJMNMIECBDFJRY[\`aa_[XVRMHHEDDEDGGHKNMRRPRPNONLLJHIECCDDDGILLMNNOOQPSTSUTSQQRPQQOMNNNLNNQQQSSRRQPPRQNRQQRQPSTTUTTQSSTSSSUTTUUVUTBGGGCCLKGM[[TW^`a^Za_PEMPNXVPNKNN:6>9MXWUSQUZYUNIHJMQV`e\RPTQNQSOLNQKJIHJKMPNIIHEEGLSY\`_cda\WTQNGEDDCDEEHJHMNPRPPPNNOLKJIHGEAAACGJKNNPQQOOSRSTSUTQROQPNOMLKMNKKNPOQQRRRRPRPQRSRRTTSRSRTSQUTSTUTWWXWXWUT>@DE@@HJHIXWSUhfb]U\]J?FJSZPHICBD71<9H[[XYT]^ZPMKLLMSY_c]TTXWTSTPLJLKJKIIKLLKIJJEEILRX[^_a_][VROLKGECA@DGEHIMONPNPNNOONLKJJGFDDBCGIMOORRRPQRSRTTTSQRPPOMMNKLJJJJLOPQOQPSRRRQSSTRSVUTTSTTSQSSSTTVVXWWYXVUCAC?@CJNNHQUOSia_XU_cTA>@ILPZQHEA>@>AQ\[X\[_WMC==BCEM\cb[WW\ZUOMIHHFGLLIECDFDEGFBDBGQW[\][ZYTRQNKIHDA@ABDEHKNOPPPPPNONKMMKKJGFDDFFINPPTQQSTQRSSUTSRPNNONMNLJHIJIKNNOSSTUSRSUTTUVTRSSRSTRRQRUWUVWWXXWYWWTEFABAGKMMHSWNRaffVT^\VH@<CNOWSHC?C@=BQZZY\`\VI=:=>BDN^ca[U\_YPKIJKIDCFGDA>>??ACCB@AHNTYXZWXVRONMKHHFB>@ACFLNNQRQQQOPOOQNMNMLJJHEEGLMPPRRSRTTUTTUTTRPONONLMLKHIHIHMPORRQTTRSUUTUUSTTTRQQOQSUSTSTXWVYZVXWWFH?;<FNRHGURKVcegYOPMDBHDHWTXQMONKFHHRWXX[eb\I<@<7;ES`d_WX[[WJFJLLKHEECA><??>?BBABBGMTWVTTRSOMLMMJHFDBCDFIKOSSTRQRSQOONNOONOOLKJJKKOQQRSRQRTTSSTSRORQOMNONMKIIGFGJLLNPRRSTUSSUUUSUSSRQRPQSSVSUVUVWYXZYXVCC<9>CPNJHHJKN^aaXOKJD?CLINTXUTRHHNLFW]UT^cb\F<A?;?HR^][WUVWSIGINPMHHFDCA?@CA?@CEEEJNPRRPOQOLLJJJIIJGHHHLNNSTUURQSQOPOQQQRRRTTPOMMOORRPPQPPRSTSURQPNOOOONMMKJHFIIGHKNPQQRRUUTVUTVUSQSRPRRSTSUUVWWXXZXWUTA@>>:?PNDEABKDHLOKMLJIHHLQMNVMLPLRRRTVPRUWZ\TF?@?EHHOTVZWNLKPMLKOPQNNPMIEBEGECABHNNMLLJIILLKKJIHIGIJMMOOPRUTWVVUSQPPQPOPRSUVWVUSRQNOPPNOPPRRPPRQPQOPPPONPMKJHFEGEHKLMNPPSRSWVUVVVTSTTQPRQQPUTVUWVXWXWVUV?AF@;DUSDC?@NGFPNKSOJGGLMOGIRLDHJNQTSVPOQSX]VF<?EOLHJQW\YMHHJQNIKPNPNNPMIEHJHFFGIQSQLIFDGJIGFEDEIFKLOSTTUVVUXXVTRRSQRQPPTUUYZZYVVRQPOPONONNPPPPNNNOMMMNLNKLJFFDEEHJIMNNOPSTUUSWXUVUUTRRQRQSRUUTWUVXUVUVU>BFF?FSQJLEHLEAACDMPKE?HGKQMH>7=EBHRMW[RVbd_]C8AHPMJNV^b]QJHKMMJHMMLMJLLKIHIKIHJMRURMFFEEEEEFGDBDGIMTUXXXWXWYVWUSSRQRQQRTWWXZZ[YVTRNQONNMMLMONMMNOLLOMNMMJIHIFEFHFIJJJOPPRSTVXWXWUTSRRSSORTSTTUVVUVWUVRU=>DA=@LKGIHHDFGHEMQJHHBGKINLI=8CIDJQQY]YT_d_]G:>EMKHLY]_YOHIJMJFFGKLJIIKIEGHKPPOPQTQKFCDEDEDDFCDDDHNRVXW\ZXZZZWSUQQRTQSSTXYY]]\YVTSRONMNMLJKMKNLMLKKLOMMMKJHHFFFEIIJJJLPPQSUWXXXYXUSSSRRRSUSUSUTUUTUWUUUC?CC@EMLOI;9DEHIPTJJIJMILPSKHD=GQMMILRTY\\[YZNJEGBBBLUYVTJEGHFE@ADIJFCEIIEBFNTUTSPQMIFDFECCDECEDEEIKQVXZ]\]\[[WVUSQQRSRSWYY\]^[ZWRRPNNNLMLLLKKKLLLLNMMNLMMKIGHGFIHIJJKKMNPTWXXZZXYYUSRTTSSTTVUUVUUTTSTTSBADIHDKLI@45@BDBHIGEKKQROOQKC>;DNMMJGLOT]^ZXWTMII@?@GPSWOEABFDCBCDFFDCDFFCCGNTXURNNLGEEEEFCDFGFFEFFINRWXY\^]^[XWSQPQSSTUVZZ\_\ZYTQQNNPNNMKIKJMLMMMNNMMKLJLLJHIIHILJIJJLMNSTUWYYZZXVVUUUTTUVUUUXVUWSTTSRQEEKK@@ILB::;DGHGECHR[MBKMEHGA?<CMIMNNRVTW_\VRQQNKB>>CMSUOA>@DGEHJIJJGECCDDFINRTURRPKGEFFGGDFHHGHHGJLOPUUWZ\^\\XWSRPQSUVVWXZ\\[ZXSQQOOPQPONMNKNMMOONMMOMMKIIIIKJIKLKKJKLMOQQTWXXXXXXXWVSTUUVVUTUXVWTTTQSRKKQOGIJJFA;?CHLMIHQUPG@FGCGJJEFLPQPNPSQUV\[NMPOIFBB>ALQVSDABIQRSRSTQMJIGFEGKNRTUUUPLGFEIGGHILKLLJMNOPRTUV[Y[^\YVSQQSSTUWXYZ\[ZXWURPPPORROOOQOONQPOPMMLLMKJJKLJMMMKKJKJKNNOQSWWYYWYXWXVUVVWWWVXVUWUURTTPSNONRYXLORJJILTSTQPGNKDCEBIIGMRV\_YSOQNJRVWSGEBA>@DB<CNTYVHDIPX\[[\ZYUPMKGFIMOSUXXWSNIGHIJLJLKMNNQTTURTSTUVXZZZXVSRSTTTUUVXYZZXWUQPOPPQQRRQQQRSQRROOMMKKJJHJJJMMMNMNKLNMLMOPQTUWXVVXWVVVVUVVWWWXYXTTSSSRQJJMR]XHJNSOIIKPTPOEJKHHGDPNHLSTZYXSJJLKRUPPGC?<9<BA@EOTXTJHJRY^`aa]\VROLGFGJPTVWVXTPLHGIKQPONNNNRVWYWVUSUTVZXXYVTSRSTTUVVVWVXXXVRPQQSSRTTSRQSRRRSRNOLLIJHIKNLMMOONNMMMNMMNPRRUVWXTUWVVWWVVVXXWXVYSUQROOSFKSU]XINUXNFABLMTNNQNPPKELTUUSR\\YUOKIFHIJKKID@8:BCBGOTTPMKLQW\ddc_XSQOKJHILQWXWVTUSMJHHLOOPNMNLSUYYXVVSSSTUXWXTSSTTUVUVUSVWWWVURPQQSTUUTTSTURRQTRPNKLJJKJKLNNONMOLONKPNMOQPQSTUSUVUUVUUUVWYX[YZWTVSRQQRAJOPWRMOOLIC@GMROOLSUPVLGOTVSSRW\\QNQNJIGFFMJIEABFFCEQUURPLJKRZbeb\TPQQOPPRRVXVWWVVUPKJKMOOQQONPQVXWWVTSSTVUWVVVUTVUVVUUTTUUWXUSRRRRRSUTTUTTTUSRTRPONKKJKILMONNPPONNNMNNOPQPQRRQSUTSUWTUVWWYXXZZVVTSPRQRADGAFHKJEDJ@>BDHJKHMWTQMJDBD@LQLMROUWPMPOJHOJIGHIGFDHQVWSOIGHQYac^VPMNRWYXXXY[YXXWXSONNLMOPQPQQQSUXVVURSSTTVUXVVWUUWVTVTSSSTUVUUSSSTSSUUUUSTVRUTTRQOMMLKJJNKNPOONPPNNPNOPOQQPQQQQRRSTTSTVXYXX[[WWUTRPPOOCDCBFFHKFGIEBDIJIJMOUOHOMA>ABNYPHNQSWKLLKKGOKGEEGCDILOSSSLJKNV[\[YSNNORY[[]]\\[XYWVSPMLMNOPMRTTUSTVTTRQPRTTVTWWWYWWVVUVUQQSUWVUURSTUTUUTVTTRTSUSTSQPNLJLLKMLOOOMNPOPOOOPOQQQPONPPOORSSSTUWYXZ[ZYWWTTQOPNFECCJKFKEJHDBFSVNLNOSL>ERE3?HJUYWYY[\MHHFDGHKIFGCACJLQOONGIOTZ]YTOMNNPUX\[[[\[WWZZWTQNKKLMNPRTVTUTTRPOOPTTTSUVWXWYYXVSSSQPRTWXVUSRSTUTRTUURRQTRSTRRPNMLKKLLNNQOOPQQPPPQPQPQQPNLLMNNOQQUSTWYZXZYXXTTTQOPPHCFELJPSSUTQQUYULKOPMGHNPICIOQRSVY[XVQKJJHKAEGIIHDDMMQNNMGKPT[][QLIJOUZ\[[XWYVTWZ[[XRJJHHJNOPTTUSROPPOLNPRTSSSTWVYWWUSRRRSTTSWXUUUSRUSSSSSRPPURTSSRQOMNLLLNMNQPQQQQQPRQRRQPOOLMLKKMNOPSUUVYZYZYXXVTRQQRRJGFFJJZ]\^]_ae^XQPXXQPPQVW_]U[_SU^YKHTQKJJK?AJNKKGJRRLLOONNNQY\XOHFHOW\]^ZVVTPPSZ^^[SJFEDFILQSURPQNMMKLLOQQRQQUVVUUUTRSSSTSSUWWVVVVTTTUSTRQQQSTSRSSPPMMKLLLOOQPSURRRSTRSSRQONLKKLKJJNPQSTVWYZYWYWVTTTSSSGGFEIM[[VXZ^\`[YKM]Z]UKLR[\SVSXQOTOHPVPLIEA>BGFIKKMNNMNPPNOQUZ^XQJKKQX]]^ZVSPNNS[aa[RJDBCFHNNPRPNLMKKIJKNOPNOPRTWTUURRSUUSRSTVVVUUWUSUTRSRROPPQSSSSPNNKKJMMOORQTSRRSTSSSRRPONMKJJJKLMOQQTWXXXXYWXUVTTUSTGCHILR^\TY\][\VSDK`]_VRQQVUWaNDIJDGR\XQRPE@@@A?FLNKEFLORQNMPU\]ZTPQRUZ]\[YWROOQTX^_YQHEBDGJNPSPNNMMLJIILLNMKLPOQVVUUUUUTTTSUUVXXXWWVWVVUTSQNOPPRRRRPNMNLHLLOOQSTRSSTTTSSSSRPOMJIJIJKMOQRSWYWYXYXXVVUTVSUC@EHIOWUQX^[VTOOLO]_XRSWRW[`g[OOSRUZ^XRORLIJJJKLNLHDEIKOPPLLOTWVUUTSV]]YVSRQOPSTWYYUPJGFGINQRURQOQMMHHHKKLJJKNOQSWVUVVVSTUTVVXYYXXXWWWVUSROOMNOOQQPOOMLLJKNOPRQTTTTSUTUUSRSQNLLJJIIJLOQPSUUWWZYWXVUUUTTT<?CFEKUTMNWRMJOTPNVUSNJTW```iaWX[\^]_SNKONPRSVYVQIHGHKMMNNIGJMPPSVURV]^[UPMNOPPPVUTRPLIHJNPUTVVUTRNLJIIJJIJJJKOQUWYWVVVVUUUUTVYXWXXXZXVTRSRPNNOPPPOOOKKKMLPQQSSTSTTUTTVUSSRQMLLJIKKJKPPQTUUUVYWXWVUUTTTT<@HDDCSRNMPRNOQPLN_]VQQURcaY`]TVXRV_cSPNJIQSQX\ZPFEFJOQPPNIACHHILSRRY__^VQNMNOPPPPQPNKIINQUVWWWWVUPMKJIHHFHHKMPTUWWUVVVVUUUVVVXXYZXXYWWUTQRNONNRQPQNNKLLMLOOQTUUSTTVSSSSTSRQONLKLMLLNNNRTUWXYXXXVUSUTUTTBHKIFBKNNOLOLLJDKQbi^[]WT^_VRWVUVPTcfWRMIMRQNXYWNCAFINPRSPKBCGFEIOPQW[]\UQPOPNNMKMMLMLIKPSTWZZYZZXTOLHHGHFEGJNPQSUUSTTSSUTUXXXXY[[YXYWUUTOOPPOONONOOLKKKKMNOPRTTTTTUSTSUUSRPPPNLNMMMOPPRTSUVWXYUUVTSTTSSORJHDEKLMOLONKDAGK\c^]SNU[_\MOSPPQQZ`XVVU\ZTSXUQQRLNMSTUXWQLJKIFJOQQSTUURNNPOLJHGGHHJKJMORSX[]^]^YVPMIGFFDFGJMMNOPPQRSTQSTVX[ZZ][Z[[XWUTQQPNOONNNMNOKKKKJMOQOPRRRSSTTTTTSTRRQOOONMMMNPRRSTUVUWWVUUSRRQRR]XJF?DILOMQV\XEEDMXXXSJNZWSPNMQKFKNRTX^^bed[WTPQR][XWXYZZYWURPLJLMPRQPNMKLMMLLHDCCEEGIIKMPQU[]`_^ZVPMKGDCCEFILLMLKLNPQQQSUVYZ\_^\[ZZWUSPPNONNNNPONPMLLLLKMOOPQRPRRSTSTTRSTSSRQQPONNOONPRSTUWTUVUSTQQOQQP_[PJCHHJOLUX[YQIFOSSRNUUUMJHHQ[VRROWX[\[]a`ZWQOSSWYWVTY[WQRXWTPMMMRUROKJJJLLIEDCCCBBEGHHLNPTW\^__\VQLJGFDFEGHHLKIJKLOOQRSTWXY]_^^]\VTSPNNNNNNNPPOPPMNLMJLLMNOOPPRRSSQSUTUUSQQQQPOOOPNNPQSTUUUUTRQQPQOONPY[TOILGELORQ\VTMEHORRU[THIRQFSfd[YT__ZXYTYYWYTQSSOPRPPWWULOXZWTOMNRVRLIHGHHGDBABCA@BDGHGKKLSTZ\^[YVRMJHGFHGGIGHGIJLMNQSRSTVZZ[\[\[YTTROPMNMOPPOPOQOONMNMLNMKNOLQQQQQRTSSTTRSSRSRQQNPOOPRQSUTUUTSPOOOMNOOURVZUUMMLN\\^VHCBDKS\VLCCDIQJR_b]^^b`X\^XXX\]XWSMJIHHLNONNRX[XUPQQPQNEABDGGEC?=>???AEHJHHHILTXZ[XXUROMKKJIFHGGFHIKLNPRSTVXXXXYYZYWTSQNNMNLNPPQRRQPOOPMLNMLKJLMMPQRRRSTRSSSQTTTSQQQOOONPROQSTRRRPPOMMLMNNPQX`a]YSIPbc[SD?A@JNZOA@AFDJKVY`eeecb`_VXXTZ[\\WOGC@BKIKLNPSWWTVUQPMIA;=BHIEA?>=?@ABFJJHHDGIOWZYXWWRPNMLKKIHGEEGJKLPQSUWVWWTTUVUTSPONLLMMMMNPQRSQQQONOKMMLJLMKNMPRRRRRSRTSQTSSRRSQONOMNOPQPQPRPNPMKLMLLNORX^a_XRLUaYROHJQLWXZULNNOOUR[cd_be_]]SV^\YVZXVXTMFFDFGKORMJPV[[XVPNIA=>BILFB@>?A@@CGIKIGBBGOVXWWUUSPONLMJJIFDDFJKMNQSTWXUUTRQPQPPNMKKJJLMOQPRPRRPQQNPLNMNKMKMOPQQQPRRRQQSRSSSSSQQPONNNMNQNPQQOONMJKMKKLONV\^XQOVW_ZOOFNVU[Y`ZUSPVWXTWda]aa]WVO\b]\XZTRUVOJHFCEKPROLOT[XZXRMJGCCFMNJEA@@BBABHJKKDDEHQVZYWVTTQPMOPMKGCBCEIJNNOPSUUTSSPMMMLKJKIIIHLNNOPQRSSRQROONOMLLNLNPSSSRPRQPRRQQSSRSSRQQMLMKKMOOPOOPNLNKKIKKMOOZa^UTWXXf`]_OVYQNOPSNS\WPU\RJPTXYWSXV]`]_ZUPPSUIH>AFIIQVXWRPNRTUSMILKIMRQMIDBDFEDDFHGGFFGKQY[[VXSRPNOPPNMFDBBEGJKLLNPPQQONLIHIGFGHIFHIKMPNRSTQTSQQPPOOONOOOPPRSRRQPOPNPQPRSRTSRROMKKJKLLOONNLMKLMKLLMOMO]b\ZY\X[iihbNT_WTPFLJTbUMW[I@OORYULW[]`\[USPNSQEA:AJNKT\^\TJGFHQSOLLMNPTTOJFCEGFFFFFFGHFHMS[\XXTSQOOPOQPNJE@@CHJJJKJLMMOLIIEDEDDDEHIJIKLOPRSRRRRRSQQOPOOQQRQTSTQRRQQOMNPQRRTTSSPOMKLLKJMOMLMLMMLLJLLLNKK[[W[ZZY`eegd[\YUZUINQNSRXRTJBFGOTXX```^UVUSUX[SFF@AJNOSX]]TFEBFMPPNMKLPTRLFEDEGHGFGFGHHIIPUZZZWSSRNONQRTOJECCCHJJKKKKMLLJIECACCBFFIKIKNMOQQRSSRRRQQROQPQRQRRSTTRQPOPPPPPQSRSSRRQONMKJILKLNLNOMLMMMLLMOFIVYVSWXW]behm_YWSUNGPPPJO_WRFADBJJW][^d]SRXYW]_YKKGGOPSSSX[VIDDFKNMLJGFMONKGDEGJIHGDFGFIJMPUZ[XWUVTROPRQQPJGCCEFJKJIILJJKJHDBCCBEGGJLMOPOQRRSSSSQSRRSQSQRSTTUTTTRQPOOOPOQQQSRSTQQONLJIJJJMLMMMLLLMNNNOPACLSXSNRNKQQSZba\QJNPNKZ_VOLGBBINW[^Z\[a_NNUWUYVURQOQWXVVUY[RHCDDFIJIFCBGLMLJHHJJHHGGHFGGHMRY\Z[YYXVSRPPPOMJGDEFGHIIKKLMKMKGEEDDDFIJKNQPQSRSSSRSRQUSPQSSTSUSUVUUTSRPOOQQPQRSSTTTRQPOMKLJKKKKOMNMNNOOONPPCBEMYUMSMHFJNSdf[TQQOJFX`QNCAIGNO[bXRZ]][QQWSSRLMRRTTTZWX\^\RFBCEFIJHCCBCIMLLLIJIHJJJIGHIIOTX\ZY[Z\WTROKMJJKFEDDGHJKKKKMNNKFFGFFGJMLPRRTTVUTRQPRSRSRSRRRUVUUVSUUTRSOPRORSRRTTTTTTSPNMLKJJLLLNQNNNNMPPPOPLLIOTNJQTOJPPWab^X\]UTXX\LFJLIISPLONPTXRRTSVVMIJIMMOPRWVWWZZRDBDELNLKGCCEHJJLMMMKMMLMLIJJKMTY\\Z[[ZVTNLJJLHIFFDEHHLMLLNOPOLLIHHHJNOPSSUWWVVVSRRQRRPTSSSUQUUTVTVVUTQRPOPQRQTURTTTSPPNMLJLKMLONMPNPOOPQRORQSONOJLVXORWTX\df]]^U]bYUPHJPKNNJNMKPRWLOMOQQNMLJRPPNPROOSUXPHGLPSTPJIEDGIIKMRSSPQPOOMMMMMNTW[WXVWVSPKHGGFGFHHGGGKLLNOOQQQNLKJKLLOOSSUVVUWUTPSQPPRSRSQQSRTRTUTTTQRRRPQQRTSUVUTUUSSQPOLNNLNMMONQQPPQPRSSQJLLKPRLYb\ZTSSSUOPX[ONMLNMNFE@?FIVZSQNPOMB;;>GRRRURUQJIDELLPOSVWZ_\UMEBBGECIOUYXVTROONPRRSTUWUSTTSROKHEDDDFFJHIJIJLNPPRRRRQONLKOMPSTSTUVVWWUSSSQPRTQQRQSSQRSRSTTRTTRQQRSUTUVUTTVTRRPONOOOPPPOOPQPPRQRQRRIJJLSQP[f\UTSLHPNR[TLJFBEGMHJA=BFQTSQMHNM:046GPQQPVXTGB:@HGFNZ^_`baZMD?@CBDIPV[[YYVRNOPRWVVVTQPONNMJJGFCCDDFJKIKKMNOOSSSRSQPPPOPORTRSTTUWVUTURTRSQPQQQPORRQQPRQRPRSQRRRTUTTWUUWWTQRROQRQPOPPPQQPQRQSRSQSSQTYQMU_^YVTMHKPZWRLLJIIEIHBDA<<9ABFOD=A=66>?IOEGR[_WD;:>ECBM[a^`a_WNA=A?@CGOWZZZXXROOPVXXWTTPNMLMLHIGHECBDHJJKJKLOQQSUURTSQSROPQQSUUUUUUUUUTUTPQQQQQOPONPOPPQRQPUTSTUTUUUVWVVVUSSSRQQPPQRROPOOPQQRTSSRRUV[\TPV_\WTRLQPU_VLQTMGDBBDHC@A?8A?FNB99749ADOPIJS\^YD:;>@A@I[`\^__YNECBC@@DKSUTWXWTQPSWX[YVTROMLKJIKKGFDDCFIKMLLMOPQRTUTTSTTRQPPQSTUVTUVVVTUWTRSRQPOPNOMNMNNQRQRQRTUTUTUTUVVVUURSSRRRRRRQPPROOQPQTQSSRR]Y[\VTSXQKJKVTTSWQZ[TRKLCDFKSH<:BMNKJ?BC@GNJGMLKOY^_WG@AC@@AIX\[]_^\SJFGE@>CILNPPRRQQTVWZZ[WVSQOMMLMMMLHEDDGHIJKMNPQSTUVWVSUTRPPNQPQUUWUUVUVVUTURRQOMMNNNNMLPPOPRTSSRTTTUVUVVUTUTTRTRQSSRRRRQPRPQQSRRVTSa]\[XRNMPMJRb\VRQVZTOUOHMKEOR?7?EJLHMH@A@IPJDIHLPU\[QFDDDCBDLVY]]_]ZQNLHFC??EKMLMNNPSWYZ\ZYWXSRPMNONMMLMFFFGIKJNNNPSSTVVWVUUSRONPPPTTUUTSTWVWVVTRQQMMNLKLLMNMOPPORTUUTXVUUTTUUTTTUSRSTSURSSPQQOPPQRTTUSR\YRPWWUVWRWZRSUMQVXQPYXQYTJIHC<BLGCJQKEB@DFC@CGNNRVSMD@DEGFGLU]__\[VNJIHFCBBHLLLIHKOSVYZZXYXXVSROOPQPPRNMLIJKKMOQQSSTUVWXWUUSSRNMPQSUUUTRTTUTVTRSPMNPKKLLLLMNMQPPSTVWWVUUUUSTUTUTSTTWUVTUUSQSORRQPRSRUSRSQPT\[YY[Y^YQUQPVUSQXTXY[Q@HNOIGLOHKTQOMDGGFDDJNOMNLKGEGGJMNPV\b^]ZWPKIHHIHIKKLJHIHKRWVWVUWWUSROPQNQRPRSQQPPLOORRSTUTSVTTUSQPPQNOOQQPRRQRPQURRRPPONPNMKLNMMPPOPRRSVWWVVUVUTSTRRTTVRUWWVUUSUSSSPPQRRSUTTQMJZa`^ZXTQbe_]TQYWWQHJOD<EBDDU^YXZ^XYSS[WPNSRNOOOKIGHRPKLOVYUUY^_^^]UPMKMNOPOMLGEEHJRVWSRTUTVWSPRSRSRSSTSUTQQQRQSUUUTTUUSSRRRPNNLMOOQQOPONPNOQQNNONOMNNNMMMPMOPRSQVWXWVURRTRQQTSTUSUWUVVVTUSTQRRSRQTSTRS