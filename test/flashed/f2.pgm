P5
160 96
255
SRKOGJLEFKLSSVXTMLRPGHNRRSSOUW]XLKOHOKTNJE<@IPMCEDIO_cSQNMRMU^^\OHUMA>DGOUUPNLLMSVRRSTUHIKLPPKNHFE==?:@DHGKPRNQQJGGHIFIIEEHILPLMOJKJIHAEDGCDECEEJJKJKMIKGFFGGHFIQQOJKJHGKJQUVXUTRRXOLGNRPTTSZ\][QLOMLHRMCD<>JNLA>BMV[^XUQQPIVYWYPNNMF?FKMQOGJMOMRTMRSQNPIKMMMNJDC@@A==@?FIGLMQPMMHKHIGJHHIKJKMLPMOKJLKIIHCBGBHDILMOLJKJIIKHJIIKHPQJHHHGKONLPUWUQQSSQKLMNTSTMSZXUURPOQQRS95DFLMB:;9=>XZTRUMPSTORXROQNHBAAFKJKIJNOQSSWTSROQNPNLJJJEB@@:=@@EMJLPMOMMKIKIGHHGIIJNOMNLNNJIOGHHICHCFIGLHKONLLJJNHHFFHGPNOLLKKSNNNPQOTRPOTRMJNOYVVTTWQLQSUQTZXQ8=GDIJC:8?>AYZUWQQ^\UTSSUSQOMIFBDHMLMKMNOQSUTQQRNMJHNKKJCDCB>>A@FGILMOPMNIJLGHHFFGOLNPQJMONMKKHJKHIDHKHHOPMNMNJMHGJDCGIDNNQSPPOPSJKNMNLKEIKLJHPYW]^`ZSTQNKHNTSJEC8KI@BDHSTNLPRKFLZ___\[UIKRUVQPNJKJKMIJKLQNQQONHHKIMMPOIIFB@?A?AGHILKMMPOPJHGGEJHKLKMRJMMLJLKMKJKLJHIHLKNMQMONMHKEGHIEGDSRMRTSSRNLJLDIJIHKKJIMTX_\^]XQSNNSLGKMQRDDMUJJHJLNQQKLFLTW\ebaWVKHLWVZUSOJJIHIBHHNLNNMKIGGKQLPOLIIGCC?AHEIKIINMLPLMJGHDEJIOPOJNNPLOGMJMLNJLMNJMNOSONMNJHLMILEGECOQROTTZWTSNRKJGLLKPNGKUZ\]ZTPSLHLRUNFKOZKMBGBJBEHIDIISUTU\adebUXLHKQVX[UONLJIEBFJMSLNLGEFINOMNNJIGDA@CCCEHHJIJKSRQILIFFFJJLPRMSSPSLJOLLLNMKNNONPNPQOLOLIKKIFFFEFTTTRSOWVRRSRNIIKPNONIHPVWYSMFICEGKWRKLSKNKLFAMJCMMHLNMPPWa^\``YSUORSROPQOQKJLIEGNNQNNIGGEJLNOJJHEBIEDAEBFGGIKKLLMLIKHFGIKPPOSUTNLLLNNKMNMSKNQLPRSPQQPMJKNKJJKGIFSRQQRQSRTRSRMNKKOOMMICHMNJEDFA@=BAEIILAECGVU?EAGJE9@IGFPY`baTSRYWRUUMICHQUQMLEJLTQOJMKHJIIGJNMIIB@DGFEDBEEEFJILNORNLLIJLLNSRRRVSQPLKKOLLMQLPOQNTORPSQMPJIMJKKEDIRURURPLPRYWZULKILSPKGBBCCDECHB@<?C>EJTJGIHLPF<>BGG9BQOEI]_^[SUOWVURTGE?CMRNMNJQQSPQJIGHFECDKLMMIDFADEJHHGHEIDGJLMPOMJEGFMOOUTVRSRPNNNMNMNPLNLOMSQQXPROSSOOMKHEGGQTUTMJLMNVRWSQKIONRRFEDEHDCFIG@ACB<8DNKKGJMQC:FM?9;>KISMPSYWYYWTTPNIC;>BMRPNPNMQPSPIFKGDGADHFIFEEC>GILIGJJEEGFFGJJOQJIFIJOQUQVSQSQPMJMMOPSQNQOTPTPQSTRORNOKNJIIHORRRMLOKMOQSNOIJPPVRKKLMHEDDKICAGG>@LJLGPHLPA>HE=987ADTQRQVY^]TSPNQJECADQTSUOMGJONIFHEFDGFBGIEEEEDGGOLMLMJJIIFDHLLPPMGMMQNOSTUUOROMMKNKMORPURMTORUTRPOSMSNMLGGJKLKRPOLJFKKMINLJNPWSXXYYVKF<DJHGKQQLIVUMOJEEDDEF=DJA=AIJMOSORVY]\LLRTOMHJQVZRLBCEDJEB@EFEEEHIKEIFHLMJOSVQMOJJHEBGJMOPQJHKMOSQQTSONQLKKKLLQPRKRPPQSUNRQSRRSQNMNNOKKMKOMOLMIKIKMNIKPQZV^V[[MD@>EKFHSNMNVWULBB<CONG=EC<<DJFDPVYUY]Z\JNPRUSKKRWZNIE?CBHBCDBDEAGILFDGHHNLRTSSVRTQKFFIGKIPOLMLMKOQPNQPKOMOKKKKMQKNMQOQRRROPRQSROQSROMMQKOMNMOROIHJLKLEMRRUX_ec[ND>AHDHFGLIRVTRTTMBGRRJ?C?FSJEFJQQXXWUYWIHPRSUQQQRPKD@CDEDBB??BEEHIIHIEHKPUVSPRTVRSPGJGHKNPOPNLNMJORRMPKMPNIJJOKOOQSQPPOOQORSSSTTTPLOMMPKOOMOONJIKQQOLEHNQSWZa`]OJIMKHKAHEIJLGONSRJLJPPKFJPQHLLLKLUXYNUPIGQUXYVVSLGC?C@GDKGGCFGHIMIKLFGJMPSSUSRUXOPOJIKKKOMMNNLLNNNQNNMKMIOMIOJNLLMORQNMOJMLQTSROPNNMNNNOQNSRMJKLNQPQLGLLNTVW\YTSSTWUSKHAADDKLKNXSOHMRLPEBHECCMTX]YQMNMFGKQU]^_XPJB?:8<CGLHNILNPOMLPKONNQSYWQUVNUQTNMMJLNOMONPNQOQNONOLHIFLKKKJLOMOMPOJNOMMNMRPNNSQPROQQSURQLKFKNQRROKHFLJQU[YYVUW[[UPSLD<BANOJNYSHAOVJJGBFQFGJQX[RSNKHEIJQU]a`ZOG?>7;?AHLQWVRUVQPMKTRVQVWTUXWPQTSQQONPMNQOSMLOPPSNLKIIJKKJLONLNKKNMLNMLHIILLPQONPOMNRQPSUPNHLJMPSUQQKLLKQSUTZVVYXVMLSTN@<ENLQMTPJ;CHLMIJEJKHDAJMPZXZWNMNVRTYabWMC@=?>AEKTWXXVXRNPPQQTTUPSUTRSTSRQNMMKLPPPTPQONOONJKHDHNJMMLMQMIHMJOMJLIHOIIILLPSTPLNPOKPRRMJDHLQWVTOOQNSUTRURTTZRPIKSQLCFKNLJPISSHFMQJPNF?CA@FFLOTTWZNJNVSMZ^]\NAA@CFHNOWY\\VSUSNLORUTPNOTRSQQQPOMILKJMMQPOTPOONNIIGFEEJNJRONHOIKIKJKJJFHGKJJNNOMMPPLLOPNKMGLLSVUVURVVZQTVRSQLKJFFEKNUVPQTQGGQFTTUJGJUSMGMFF>EJMVSQQQKNOSKLTZ]VJCCFFIJLUW_^XXTQJNQRTSQROKNNKLMLOLKHDDIJKPRQSPSTLKFGCEEJFLLONNOJKJKLMHLHIFJFNGKNNKROOJOLPNOIHGJSWW]]YVZYURRPUVPMHHCCKSXXOPWVHGMLRYSRHINWKFQRH?CGLSQMLUIJPTMMUXXRGEDFHIJMWV[\UTSPPMMPNSWOQKJIGKJMKJHFGHEKNPRRTRTQLLECBDHFIJMNPPNKKKLLIHHKHIJJJIMOQOOQNRMMSNLNJJNNVX[\WXYYWPMRTTQOLFEERURNPMRTE=A?CDCHAF@MJKMHA?@DGFGIMLDFPSOR[ZWTNKLIMLIKSWXTUOTRNNQPORSPLEFIIEIHIJHGEBEKMMOPSSRTNODE@AFGHJMOQOKOJKLJGJKJIIJJNLLKJNQNQOOMSSUOMJNONVZZY]XXPMMPPSUMJEEDOWSPJGPQGC@FJHDI>JEJNJWQEF>BEBB@FEAFINQMYWWTQMMJKKGGQTPPNRRVRMMQTURPHFA@BDGFHIICDGGJKPQQTVSSIHCFEBEDHHMNRPNKMKNOILKLGINMHLLOMQQJLKIPSSQORPKIOQWVZ\\ZRMNMRONLGEEHLONHFIFMOSIGOSMWOL\]F@IJUKEEBBF?=@BAFGQXWSVXQPTOOOGHMKILPMTTRRQOPTTIFC@A@@BEBFAGEEGLKNRTTTSNMGBFB@EDIIKMOQSMONOLNLJOIJHNKNJPJNMLKMKNOOPNPMFKLNRX\]`ZUPOJLMKIDCHLJICHFHEKVWRPQUSU[UVW==GJYOPILIAC=AEKGMIQRVSUQOPPTLJFJGHIILQNLMLIQQRNJBCDA@?BEECEDFGNLTTSXUTLHDEBBBCCJHLNRPORSPTNNQNLMLJLILLRMNLPONLPROROLHKJMPXSZ\\UXPONJLNJ@@CGFADGJIFHNLIH@KQV__`QHA?HPOC?;=GFEAPRRQMOQPPLNPLNOQIFCGEILKKONIHIMRMKHEBBA@BADECHFJJMNOTUVTRMJFEDC?EBFIEPTQRQPQRTQPPMMLJLGMPJMMNMRMPJOPNMKJIHMNQT[XZQNLIILQLJ@>@CBBFGNMKMPOFJABVWbaZOILKJJIHBDANPIIROMQNLRQMGMMHHHHLIGJJNKIKKGFEHKONHDA@EABABEFGHIJFNOOPXYXWQPJDE@CFEEJJMNOPSQPRRRWRQLLKIJMNOLMMOOOLNOPKOLJMPKRWWYXQJJHGHKNPPLA@GMOPLELHHSQHPLNPPLIEEEOUVXO\XPFIGOV_XONQKLNLLJNHJHKMMIKIHKOKLHHGGJIKLFGGDEBEDEGENKNPOQRUV[UWPOJGFGGCEIJILLNROWWRVRSRPOMLLJNKMMOORNPPNNOQQOMOOQUSWTNIKHDMINPRSJHFFVSQOLCDEUVNPMLYVTIJHBETZ^Y^dTJAHSYYYSMGKMJKLIJNJKJNKJHJKLNOLGIHHIJHIIJIEEFAEGGGMNOQQRQUXZWVWNLGHEEHHFKJNJQRUTTTSWTSPQLJKJMKOLNOQNOOOONLOMQQQQOUQRJIHIILLSQRPHG@GSROPHIHGHMJHIIZQM><AOKKP_]RUJEBCPXTTIHIGKGHLLNPNKIGHIGGGLNNQLLOJLLMMJKDJFEECEGFHLLNROQRW\X\XUSKHJIHFHLJGOONTRRVTSRQOMKLMKMMRMOTPSQOOPLIKOJPNNNMKLFICHPOXXVSOPF?DPUQLEGDFB@?DEFOK=>:;UHNKS]QQBA:AMNOJIJONJHIGLQPPLJIFEHEFNMPSNPHNMMKJIGHHGJHC@BDEFJMJRSQUX^ZRRQLJJLHIIIGJMJNOVRWWUQQOMNLKJMMQNPPQROQQHHIGEGJOMEECBCCFNX^^^^[XRH>@PUKLH@??8?GIHKHN>CBCWSJODEAHDDE@ONJNSQWTGFEKPLPUOLJFECFKQLNQOSQONKPOMKHGECEAB??BFFFMNPSVXYUWTQPNLKGJOKMHNKMPQTTWSSPLMININKMSOMMONRPPGGFEEEHGFCA=ABFER^a]^d_ZPHA<PTOMHD?C;;IPH>GE:BHIWVLOII?FLNFCKJLRURWQLIELKRUTQNNLGCEJNOKOMOMLOPOOOGDGD@B@>?=@ADEGMKOSUVVVSQQRMQPNPHIMKJNQNSQTNPPJNMNONKQLPQOQPPQRADDEADDGGB?=@?EJS[^[][aUMHAEPYURLFB@8;GGF=CK>BFCRRLMEG@9MQTRLJLMTTXTFDHJQOSULMNKGGGJJMPQJNMLMKOJLHGCICC@?=B@>EBEKLPSSVVVRVPQPQONNJMKMKLNMRQQOMOLJILLOMQPOONQNMROHAGCDDKADBCCBAILTVXV^aaYJDBGRX[NKLA@<BBAEAE@B>FHRLGLJD;;FJOMJHFKYUQNGBEGOLRPNMJNDEBHJKNNKIJHJIKJHJEGDDDAA@B?ABEEGJKPQVTQVRRQPRONPNNNJIIMQMOMONRMLOPNLPQOOOLPNMSOOKGEFGFICIHGFGJOSVPU\d`YIFCCOWSNF@?@BC<>JJEHB@A?PaZUVNQOCC@?BC>DKRUKE@?CGFNLNKDB@?EHLNKMGDACDGGIDCDAB@BBFBEEABFHIKNNPVORQVSQNOOQNOKKJKKJNMLONOOLQNPMMQNSPNOPIMLPRQNJGCEIJKKJJFOOPLRVW^\[HFCAFRQNB=:>DE@BADOHFBGITZ]ZQPUP=724<A;CENQNBBAB?ACIGKGF@CFDJKMNB??AFAA>>BCB=@?AEBIEEIGHMMPOSPTURQPMOJNLNMLMHJKLJNMNLONLRPLPOPJMPOPNLQMKZSLNHJFGHONLHGIKJOSV[Y_WHB?<GNROGC<>DJIGF@XJCHQQGPXVJLWS>987:9;ENTRTKCGC>?BCEJLGFADKIIKJGCADCCF@ACB?C?CDHJJLIJHJNPOSQRSSTRONMNKKIMJLIHHJKNLLOONLNQNQNRNPNNNJMMKM]SOPJGCGNLMQIHHKNKMNRUSOFCA>FPRSMMIBEFPKHGORGKJSQQRMCKYWCBB;=>CMU\UTLMOPBDDEEGFLLHBHILLPDFDAFGECAACE@ABGLKNNMOGIMQPQVTSRQTLKLKJGGJGGIGHNHKNOQSQRRNWTRSULOKNLKKIKYUQKIEGEIKMNJMMNJIGHHJGFCB@AEGFKOXUYPSVRLQLPNLXX?BABEPHQNOORWT]_b^aYUTTRDDEJFHKHIHJHCIJIIMFHLMJFFCJDCEDGNQRTPLJKQOPVWTUTOPLKGFJKLKIJIJJJMMMOOSOSXOPUPQROLQLLLFHESTRPIHFEFMIMMMKKGGCFBCCDB@DFFF?HS[]\T[XRYROQEGUV?<?AQMKITVSQ\faa_\`[XVXQJLGHGADGGGJJIGGDHFILKPOIFJGJGMGJSXSTLNJQLQTUTXWTSPLJIGHJKJKKINJMQIOPSUTVUXTWSSROOKKJKJHJYSOJKGCEFKJMNPILHMHHBFFFGGJEC=>COPWWXWTQVXOSIGJDBAJKLNHCKSMLffa]\Y[\[WRPMFMKJAAHHMLNGGGHHFHKNPRIKKHNILMPRUWVROQNMORQUXWTUSMIFEGIEIHKKHPMKPPRSTVWVVSSVQOOKMKGJJHJSQRLMHHIJDJKPPNNKLHBFGMNMMPKD?DBJHP[[TWQRVSTMIJKEFMNQNFJCKLL]g`^^YYZVQLIIHMLBAACJQMMFDDGD>BFJMLLKKMLMUSWWVYUUUQTPSPT[TVURNKHEIEGGHGHJKLLLRRTXSUVVVSQRQRRLLHIIHJJTSONJJJFGFHKONPQNIIJIMQSQTYNLLMHBAOS\Y]R\Z^aPORRFH@>NNMHJDPNW]_^WOQOMHDBIJQNG?DBLJOIGHCCA@@AHJJMNMQPRUUVYYUVTWNSPOVRSYZUMOKEHGEIGHKLMOLORMOTTTWVWUUWVRQONNLLMLIJPLMLLOLIGEHHOQRPMIMJLLOTSTVVMOPK@AHT^\[SUWZcRYTNHH?JHNQTIJRSWWWWPJPKCGHDJKSQICFLNOOJHGHE?<;@DJMKLPOUVVTZV[WXUSRQOQNSVUTPNNHIJEFJGHKLJNKMMPRSSXTZVVRVQUPQOMILJKIGLLHQOFJJEDHHPQROHJMLMJPNOSUOJLPJCJRUU\\YZ[hiZRZPKKEMD@MWWRSQTQSWOOTLJFMIPTRJLGHHQNLIDGGE?>>EHLONNQTUWWYY]WSUWUVVSQQVUWRQIJHIIHJHHEIMNPOPMNQQRSTTXXXXUTQMKNJKMEJLMIMIMNFGIFFKPQLLSRSRSNIHQTNPKFNMCEOMUWOUV\_i_T[XLIMF<EFVX\[VQKNPTUZRPRQPQXPOKIEJKJHGEHGBI@CILNQRTSUZXZYWSTWUYVYTTSOTRVTQQMKEIFIFHHLKKNQPMPQMQRRTVUUUSTNPLPJJMMJOMOKNLOHDFBDFLPOOMVXWXRPILNMQNMPNHHMNC><=PQITYVOTIHHNKMSNWQTRCCDHY\`\\YTVXUQKOIIHECCBDFFDGJIIJQRPTWXYVVSURTUYSXYTWTRSTUONILHDGHIILKIHOKMNTPNMQPTVSSXZRUOPPLNLNNLLRPNQKIDHHBDCINPPRT]\USMJIKOMJMOQOJSQD8;:KOGHSUMUHDHJKMNLMNLKF;@HQ\\Y^[XXXPMNOHEE?C>ACECGHIJMMOQTUXYXZSSKQVUVYZ`ZYRSSQUQNLGJJCHGGHFMKKMRNQOLQORTRRRQRTOPKMLJKLNMNQUQJLICFCCDBCHKRTY\YSPNONMNKPTPNPSQRJHDBHRLNWPQI@;<E@@>HKOLJ=96BTVVY\_[\TQMIHFEDA@?AFDDEJLIOMOQQWYX[[TQSORRW[Z\YZWWPPSSPOJEHDEGGJKNOPLOQMMKPQQPMPTNLMQOMLNNNNOLPRVROLKHE>DA@DDNNQSWUQRPOMKIHNOLJMQXTJE@CKFSSUVJ?57:<B>HKENLMD7:AO_XYVY]\SQSJHGIIGB?>BBFFFMILMNMPQRXVWRPRRSTWXYYXUUTQQVQMNKHIKGIJGLMKOQPPPLOKINLOOOQNONQPOOOLOPOOKTMNLJGGEC?=?@IIOSVWMPOMIIEEFGBHJNJL?BAJVRNMGB9=DGLQHQUUFHOMGFFFY[a\OORXURSQLMTLIG?@AA?CKKMNOOMPORPSVSRQTQUY\ZZWWYRUPOVQRLIEIKJKKKNRQSTQRNKKNNKMJLQJOLKLNRMMPNLQHJLMGEDF?>;:=BCIKTTUMORKKKFB@EIIGICGBEIJSSMLE:<EMONSRR\XFEGOCEIKR]b^NLQTTSPOTQRMJIA??>AGGJNPPNONOMOPPSSRUUWRUXVVUSRSTVRSPMKGIHHMNNRJOPQQQMNRQPMKKJGKFKINIKNNNSQOEHHNOLG@>998<;@HMSXVTMPLIGDAFDHJEGFGE>GL[^ZUOQJKHHLSU_OI==DILCNOX_]XSORMQMMONPNNFDD==9DDJNPQOPQNLMOLSUQVWSWTWXWTRQWVVVUVPMKHIIKJMQMQORSROOPLRMOKIGJHJKMONLNOQUPRHJLOOOLF>969=ABFLRVYPNQRRKFHIHLLIJIAGBBHRX\VQUQGJEYUTWMCBFEDJKNLUWUTVWRSLKJJLMOMFBCC>A?EJSSSQTTNLJJNQQRVRTVXZUUWTUVYXXTVSLJJKJJIPPRRQRQNQOMOOKLLIIIIGJHLNNOQSPRRJKMPRROKB;7;>>FFKOSRPMNOWYLMLOLHQTPNJCEESYWPVOYNEQO[VVZSKJQIIGGKUUIJY^b[OHGIFHIJ@@??>=GJMVSQXSQQMRMJQNTYTVVTTWRSTUUXZZXTPMMKJKLOOSNRTRPOPQONMJJGIIGHGKLNMRRSVSSTPNLTXWZRE=@:@DFLEKQOLOIMU`YOLRRQZSNRLGEFRSQTWGYWHPWW\Z^QJIGJEJKINMIH[ac^PFEEHGFDB>>ADEHMOUYWUSWSQLOIQOSTXUWWQRQRRRXXZXYTSJKKMHQORTVURSRORNNNLIJLJIFHFGKMOTQQSTUQROTSVUSOLB>BKGHDEJOONIFGTZURMPXZYUMOJGKGUUVPPQMSYVSWQKWWTKRLHKLJORNTV\^YMICEHHBBCBBGFJHMPUYUZYWZSPUORPUUXSVSSRPTUVTVZWXRMMMGLNPPRTTTUOTPONQKKIHKGEFECLHPPQVNSUVUYUURTUSNIBFHJJJIFKMNOKHJUWSRQOV]VSSMF@DK]^]SMNNP^WVYSRSRWJUPMRKLOV[\Y[_UKGGDDE@AFDDLIKPSQZTW\ZVTSSORNPQRPQSTRWPRVUW[VUTSQJKMFMNUSRRQSRQPRKLJHGKHEGFJHJLNRQUUUVUQ][WTTSUQNHIGGHKLONPROLIPSUMMUXUXVOSWOMGO\dUUTWQScYVVU\XRIFCGU]\YOPPTQ[Z[QIIID?>?FIMSSQQXW][WXUTYQONPQQQRQQRTYUWWVVUUVTUROKJNMMOQSUQSULQPNJKHGGJIHFHGJJNORTSUQTVS\\\UWOMNJIFJJHJNMQONQOOPPQQPZ_XVOMSVOQJI[^RS[VSQWXRWYXOVKHDL[`]YIDKNOU[ZRQNID<<@FMOTSRUXV]XUVTSTSQMNSNPPQNRVRVVWUZYTVSPRLJFMMMMPNQUPPQSQJLJJGHKCHKMJFMNPQQSUROTSXWYZSPQRLIDEDHJJLNONRWXTTTRV`g][QOZUNPHFLSV\VRY]VSR^[SLPEDMKKQSTE@HLNOTVNIOJE>?GKTRTKOXXVZYTRTQOPNRQPOONNMSRUXRZWTVVRQPNNFLJHMMPQTROUROTMJOJIJFIGGJKMMMMSTPRRQNQUWYTTOPOIJJFIIJHKMMTQUXVUSUW`ec[QPTXRSLBMLY``[SZVQR^YNHPNLLMKFTKFFIIMTSRMMJPGBFIQTQUOPPNYYUUPNNKMLOSMPMMOQQRQRRTRWTONSONJJJPNLOPNNSQSPPMNQLIGHIHHFIONNNPQQNTRRUORQRTNQNQKLGGJIKKJNKOOPQSPRQRUWYSPMQMPNLQLMSQMKMNMLQSLNMPMONNKLLNNKLKKLQPNKLPIIKKMMNPLOPMUSRTQNMLJMOOONNNKPOLQQPSTUNSOQQNLHMMHLOMPONSPSNJQPKOMKKLKMLKNEMONRONROQTOSSPPPRPMNNKMLNNMLROMKMQMNMQPOMLNNMOLOJOKNLMPOOOKOOOKNMNKKMNMNPMMNPGKOMNNOQLJLPLOPOOKQMORQPNOMMQILLONMOMOOONQOOLNQQOLNNLMLKLLKNPNMPOQSNPNLMMHPKJJMKHOQOOPLLQNLROOOMONNOMMNNRMMLKNPKPOONKOPNMNJNNMOPKKNMOMPMOJNNLLIPOLKJKMMOMJLLNMMMJQNNNMLMLNLIOLOINLKNPOPOKNPMPPOLPMLLLNKNLNOOLRQLMQPMMNNLINNNKNOOPLONMIMKNLNPNOLLMLNLNOMROLNONLNMLQPLLMLMKOOMNLPLRNONNMNPLPNNLMMJONMMMPNJOPQMNNMOLNLNPMKQOQLMMLNQORMIHRKNNPKMMNKOMPIMMKONQMLPQLPMOQMJLMNOKMRNNPMLOOROKNNLLOOOKNMKONLOOMLKNLJMQLOKOPMPQOOOMQSLMNNNJKPNNJOONMQQONMOIMMMMPOMLNQNPOQMONNMNPOMNQMNMOMMMLQMLMLNONLOKNNMMPKKKONLMLOKPLNOPPOKPMPMNLOLMJLMNPJLNNLOJMNNONJPNNNQPLNMKMNLLQMROKOPNLJPLLLNLMLNONJKMOPOPMKQMPONNMNQNMPQNPRMLLLSLOPKMLPLOMOJQQLLJNMPQQOMKNMMMQNONKMLIPJLNKIMPJJKKOQQLNJOLNMLMPPPLNMNPNPOIMPLLLLMNOMOMJONOMKJMQOMPLMOMQLNONJOKLQKMNPNPNPLKQJINNNKONNONOKQNNOOLOMLMNJKMOJQINLNLOJPPNKNONKNMLPRMMNQQQNNNKOPNMQPNNOLKKPNKLOMNNNOPQNPKLKPLNKLMLSIOPNOLMNJJNPLNMNNLOMPPPLKMINPNMPONNNQNNRKMPLLONLOMNMLMIMRQNMLNONPOMMJMLMOKLMMMMOKLMROMMNMLMPNONNLNMLKJLJOOLLMINJKNNOMOLMNMNHNPMQPLKNOLOLMQJOQLOOMNMKIONNOQMPPSNKKNMQKQIOOOPPPMMPOLNNQLNMKONORMJONMNHMNMMMNKNOOMKNONLLMMOOLMMMOLMNMJLKNPMMLLIMMMMQQMOPNMORMMPPNLNLMNOPNKOOMONLONMKJNMLOPLNQKOJPINMMLLLLLNNOMPKNLNMLOMNNMNPONNMLNPNPMJLOMNPONNMNMPJOSKMMKNKPLMNNJPMMNMOQMNKKOMNLLOKLLKMONMLLQNLLMMNNNMLONJOPMPNQNOLNOMOQPPMOKLNOONPNLMMNNRONLNLPLILMPMMONLMONMNNPMPOOMOMPMKPLLJONNPJMNLNKNMOQOJOPNPMNMNNMNNONOOPOKNNKMNMMKOMNNHMLNQPLJPMOLNOQLMLQMHOOLOMNMKONOLMLNPLLLKKKKOQLNKKPNOIMLMQMOMNILOJLLNLOOMKPIMMKMMMKIMOLMONOOJNNNJNMOPOMNNMMRPNLRLLNNNPLPLQJKPLOPPOLNJNMMPNLLLMPMLSOKPNNLMMMMKPNMNNLOOMMLJLNNMMNNNNJMIKLPKLLQJLMPPMNHLMJQOIOOMOMOOPMNKLOKNNOOMMNRPOKQPNMJKOMMJMPONMKNLNNLOOONQOOJPLPMNLMMQNNLJNOLKMMNMNKONMLLJONLNOIMLLQOROOMOJNOKJMNKNNOPNPOMONNONLNMNPNNKNONNIMOMMRMLOPMOOLMRLQOKMNOSNMNLOOPLLMLKONMNNQNJPOJLNNLNQJMKMRLNONNNOMONONNNONNMMMLRNOLPOMLLNNMPMLMOMIMMOLMPNHNMNMOPMPNPPOMRLKPMKJNNMNKPJNONKNOOPPOLNNLPNPPLMMLLJKLLMPOPNNLLRMMIPLHNNOPPPMMPKKKLNPONKLKPOQLLNKMLROLMKJOMNMMIMJLONLNMLMNNMPRLGKLMKMNNOMPMMNNQMMMNKLMNLLOLPJOLMMNNNMSNONMNPMNKPNLNQONPKNNOPKPNMPMNQJPPOOONPLJONPNKPLLMMQLMLKLPNMNQRNMNPMJMKMPIOMNNKMQLRKMMPNMQMLJNNQNKMLJNJPLNNNKPNPKPOOOONNNMQMNMOONPJPJONMLJMMKNMMLMKNOLPNLNMNNNSLONOOLIPLNQNLPLMNNPMNJMOKONPOOPPNOOKPRLLMPLNMPNMQPNKOOOMNOMPOLRKONKKQKMOKPOKKPPONPMQKKNLONLMMMLKMOPMRQMMMJONNQPNMNMPLLSPNNLOONPLPLMNPSQMMNLMMMNOORNLIPPQMPMNOONPNNOMNMNOJMPNMKOIKQMLOJONMOOMMKNQNMMPLKNNLNKKNOMLPKNMLIJNOOMNONKOMPPLMMMPMLLONNKINNOMKMKKPLNMMONNLMMONMOOOPNLMMPPLOOMMPMMNNOMPLMLMLKNOPRRPMLQMRNNIRPHMLPRMPHLMPNLLNLNQLNLKQNKQMQMONLOMPKNQMNRLJKPLPMLPLMLKJOPSKMOOJKNOPOPNNOMPJLOLOOOMNPNNNJNOLLMLNKMLLOKNMOMJMRJMNLMROMNLLNOMNONLOPQKNLNMMONPLQNNOOLLMONKLMMOJLNMNPILLMPMLLLQONNKNLJJMMOOKNLQNNQQOPNLLMPLKMMQLNNKONLPLQKLNPNLNLOOLIKPOMMPMOQMMLNRSIMNONOONOPMPQNOROMLNNLPMKIMPNPLNNMLRMMKNROLNLMLNLNQPMNPMMONOKNKNMLOQKONLNLNMJLLLKKMPMNMLNKMLLNNNKMJONMLOMLOOOMLKLONJMNOKNKNOMMOKKJLNJMOMQOJKLPMLOLKOOOLNLNKOOOJLNHMMSNOKNMNMQLMNMPKMMMPOQJKMMMMLMPKONNLLKNORJOMONOONPMNMNKORKLNOQNKMOOKNKOPNNKLMMNLMMOMMNONMNMJOOKOOIOOQJKPKONMQLMTNOLOLOOJMNNLKNKPKLLNPLLQMNMQLMONMNOKMJQNNMMOMINMNOPPNMONOLPPPLNLMMLLLOLMNLQKQNNNKNMPMOMMJNOLNONPMONQLNLNPOJNONNLQNJPLKJORJMLLPJONLKNLONKLOLKMMPMPMKKPNMNKNLOPLQONOOPNNNPNMJPONMLMNKLKPRNOOOJHTMMOKOPPLOMONQOOOPNJQLLPOKKLNNQNNPPNNNNMOIOLNLNNLNPNMNOOQMONOLOOQLNNKLOMKLNNMLNMNOPLOIMOMOOONKKMLMOMNQKLKILQLQMPMNOMMMKKNMLQQLMPNNNQNNPLNQKKQLMLNKLMGJMMLMMNIMOJNJPNKOMKKKQOKKLNJMNRKMOMOMMNMNNOOOLMONPKKIQQNLNQMPPONOOOOJMMOMNNKLMKKPNNMNMOPMPRJQPSMPMQQRMNOPLPMMNHLLMPMLMMRKLMKOJMPOONMLMPPNMNNMPRNNMOOMONONMNNPNPMNNKQNMLRKORQPLPMLONLLLNPKOLOLOMLLQOMKMMMRLOPLMLLPMNMQOPNONMOMKKOQNLNLRLNNLLNMOLOMMMLMLIJLPJMQNLNNNPMNNNPMONQKKMKMKONNPMMNNQONRMMLPLPMLMNNLMMMMNNMNOJLNJMPKNKKJPMKMNJKOMNLMONLPNRLMQNPOMSJOOOLNJLNKKPOKNNKJLMLLNKLNMLLOOMPMPMKJNKRMOLOMOJMLNNNJSLMLPLHOMNLNMMKLNNLOMNLMLJOROMLNNOQKKKLKNLMMJLMKPNIQLNMRMQOPLOLMNLPKJMLMLPKOONOMMLNOPMLJNONNNPMNPLMQMMPMMNNNNNNLPMNLOONOJRQMKNPONMOKMKKOLLNMJLOOMLLLMMMNKMKOLKMMKLPOLMLNNMNNOONLLMOJNPMPLOMQNOMOJQOMLNNNLPQLNNMLQMQPNNNMKNOMMIOKILKOPKMNNOMPJKNMOLMKMNPMOPOPMNLKPMLOMPOMKNMMNNMNOMQLONNNMKKMLNMKLPRMKNPKPMMNOKNHLNLNKLQMMOMJPMMLMLPONNNNMNONMLOPSPPPNOMPNNMMNLNLMOOMOMPNLMLNKOQLMNMMOOLLNOMPNPOMMMMQMPLOIKMMMNOLMMNOOPMLKNLNNNOMMOMNNNLRLQLLOMOMOPNLNOKJMNOOLLJOJOLMMLQOJLOOQOPRNLMMNMLOLJLNNLMPMKMKOMOONMNOPPNOLOOMMOKLMMNKMNLLQLNKONLKSMPMMMLPPLMLJMQMJMNJIPNNLONNLNNMNNMMJLNMLNMNMLOLMOMOOLOMNMNKPKKNNOKLNMQNPJNOKRMMKNQLMOMJNMMOLNNLLLMOOJLMMMNNIOLPLRNPMKMNKMJKNOMJPMSLNMQMNLMKPLOLMLOMMNQOPNPKPMNMOMKPLONNMLLMLLOMKKLOLLOPMQNMMNMJMOPOLNLJLNNNPOOOPMMMLPOLQMMOMLJNPNLLNMKLMOOMNKLNQQNJLNLKRKJOPLNMPPONLNLNPLLIQOORPNLOPNLLOKMOQNKPMQOLOKNKNKONNMKOPMPLPMLLOOKLMOLLNMNMMPNLMMHQMPMNNLPPONOMPPPNRLMNNMOQPMNOKKNMNMQNMNMKPMNNIRLJLLJNLKLOPMONKMONNLOMNKPQMNMOLNKPLOKKLNMKKQLINNOMJLONMLNMKKMNMNPNMOPKNMRNNKMLMOLLMOLMLOPNQPPNHHLOLLLNLMNPONPNLPMPLPMLJOMLMMOLLNNMKNOKLNOKOLQLNONPLNQMKPNMNIMMOQSNIOQNMOQSLNMPNNNJLNONMQOLPOKONPNMQNMQLOPJLMLPMQLQLMMPNLOONPMLNIPLMMLMMNNNNMMNONPMNLMLMNKLJOPJMOLNMOONNOKLOLNRONNKOMNMOKOPLMNMNMJLMONMNONROONQKKOOOLKJMMOKNQLNJONNOKOQLRQMPOJOPOLNLMPPOKLNHKPPJMMRLP