P5
256 64
255
HEKFSQPMIMPOIISKMNIFIV@HIR:QGIJJPPPOPELONRORHLKKMMPGOGJFROLHJHOKGFJQJIZVb`[]TXVT[b_a[WVPSKMUSKRJQFLHHEKRGICNROLTIICMIIQGMLKPJGPIONQCJNQOIHKMNPBOJC<JIOKTOUMUPXTXdWZbYXYVTQQGKQSSOT[ZOUUQTNLHNHILNERFPLOMKONLMLTPOMSOLTJLQKLKSPRQLNMTMORUTIHPNKPLKFJHNIJIOPIMHMHQOKMRIMPQMKENOFLJHMJJIGIDNNRNHMYLIRKMQLMQQKOSJOIHQMQFLFIIKMFIFOIMOKIKQOLORV[X^YTTV_VcY\[QVNMNNKPKFEFLKKLIJKKLNQKLLGDBDFE=FGHHLJKLOLPIJLPLKQIRRVPML9EEHLPWRW\RZQY[bW[YW]POOMLHDKJNKWTS_bYRPTQNNNJJJGQJTPNOPGTKSOKKOMNNRROLPROIQJNNQJIQHMQIOIHLVPOMNFSJISGFNLKLKJGUKKKEFJMLQKLLGKGCKGLIOLQGJHOEJLTHFKNMNMLFCFMJKJINHMLIOKNCHFHGHHOHHHKPVNGQV__Y^W\T]\W^e][^MMDCEHCHPJJH@EDHEIMQOJLHBLFFH8>GJKJGINHKLERMPGMMVMPMMLNJEEHDEINSOOZW_Z^^ZUWZWQLQFLJJLEQOTMURZR]ULHRRFPOHFORQJTOSKSFNIPPMQRJSVONNOTPOPCPNLNJMKELJMQPUHKJEKOIRIPLKKHHUJJMJIHJOFEJILGKIINQIKJKFOKIKLLFJKTOIKKLHOLMPTMGVCLKINETILDNHKKLMMEKQNAFSMNHTY^_S\ROSR\Y]\`T]UQRKQHMFRMNJKLMG@KKFMSLQOBAB@BABHIOLKLNNROFKJUERGJPJONPHBILNIPLNQUUQQaU`Z^SX[PRKNOLGDKORMTSXT\OSPVHJKIKQJMMRUNQMMLONTSOLLPRMKNNGLWMNIRIPLFIMOMLPNMLGMFWRJPJJITGLKRBKDSHHJJQDJMOGGKPLKMDNNKOKJOJKJGLLPBQNKOPDLKLKMHGPIQIHEMMLBOPDGIJEIJLKKMMMLPVVUUa^dV\SZ]W\[_XYXZPOGDICESQMJSKKEJJNNQUHHJE??=@>LHFKKLMNHOOKLQKFHFINCLMOCIJLHLHOUQVVYUQYZ\]ZQ[NSQIHHFFETRIVKKUMRPFVKJLKMJONGKLOPJKSWPKRGIOOQPMHEGIOEKIQIJLTNLPDQJNDLTHFDJGHIHINIEKKQPKMKJFJIONGHENNFFTAILLLNDERHICDQIIKMJMEIMJDCNLMKKEIJCHDCMMMKAAJKMIGJJPKJHMTXS`UU^^YZYWUYYZ[TJGXGKFBIHMLOEDGELAFSEKKOLJLG@EDEOHKEGLMLMPFPD@MKPNOHFLJMMHBEEAGDQQZ[[VYVYYZRPSPLFGFHCDIKQQVOVYQHLNMSLEIGMKIGRNKSENPHGIMFRQJQNUMJQYOMRPRIFQPHVNJKMMPPWMDSISMHIMJMNPHFPPEPFJGNGCFDFIKIOIHJJKOAHJEEHRRKJLTKKPMFNKHIINKJFJFGIIEFHKGGGLJJLJLPLLGSLFORYTY\SZWTVW[W^[WUNGKLADELGOSOSGGHGILHRKJNGG?IFHHKLIFMMHJCNPQLJPNKONHOMMIJFFGEGCCKOUJMTLVYRUOSMKMRNJMIHLOJMSHI]OSOQJOMMOMMNLNWIFRMSQSJKNVTLTKSSWQKTQLLLGNNTLQHLPTJMKOXHTIMOQEMGOFJRRIIEQOLHFTJIYLELAMJFLFELIIQLJJLQKPJRKSNLLHJGFEMAMKIHKFFIIJB?HKMCFOFQFWKMOGNOIVTTRNXOU[TPYSOUMQPJMBICF>=JLCPUHRIGDLKDWPOBLNNGIOLJOJKOMLFKKJNIRLNPRIMMOFNHF=IJ@LMOMLMVSLSTORTTTWZLPIIOJRIXRUOVKGMKIPPIMLJLKGPKBNMIOUKMMNKQILKTPMMHRPJKPFIRJKNRVSSJOLHJSLKKMFQLLOPQIKKFUORIPLKNCHGICJFHLMGOHGIJAWILHILQIKNMJEJCNLIDJKIIJCLIHMMDLHOPFKEFOERIFJJLJKSLOXTRRNKQNGORIOKCCN?;@>?KEEOSUSPTIFLNNJIPLHQNOSJGHQLNGV@NMKSLRKQLHLNHQNKJJFB?ACFFRHLNMSQIMSSPQ[XKTTSQOLOPNQOGOFKRPQKPIJKMLVGLJOHJOMFNMOFUNHPMNKKROILPQLLJKNQRMRRGKMLNMMFDIQMJLHGPKMQOJPUJHJMMMIJGJLOLNLMJMILGOKKIDOOHGNGJFGHJJOJDLCLHPJFHLHIGHEGHHJILNLMPENMCGLFMMLMTKLNJGJKJICF>EE9>C>BFKOHWPOLNPFKJSPKMVRYLZ[PQILRMMUJJDDINNOQIMFRHKHLLNBLECDMKCJIDGGFKONRYT\^VV_WTQKYRQSPJRMLKRQEEWOVRPPTLLKLLLMSSDPGOMQJRONONOPIFRCOLRMNHNSOOCGKPMPKMOLGEOSMLLIIPONNHHOLLKFAAKJOFNHNGBMGTLPMPLPEGEEEJQFFNGEGHELKLJNHAFO?DCKHCGMGDGJRHLJMOEHHQEKNGGFEGIADE?>@>=@I:J8AEHMQNWRLMJG@KHQRTVYPWYUOSWIIIMPKLPMKGSQJSGDJNNDDLIJGDEGHF>EIDLFKPLPQWVSRR\W^UQRVQNRHGMIKOIIKOOLLMIGTONPPHQNQHIHHKIUFJDLMPLIPILJOKNKMPNRPRNMPMKOKGFUHKPDRJFOJIIQMKBPHHQJJI?JKKOJ>HLGOKNQPHFIJPGHEHM?GIGEFFKJLFHMDGAHGHJDKHSGHKHPJHJPFMNLFSOMFNGCJ8EEAC=<@:>B=>AA9LRSSTQVPKGIGONMTR[WZ[ZYTRTMILPLNSPJROIUMGMC=MGNAHFEJHHMLFKGBGE@FHPMOMN]\NYUVVUWNLNMPIQLBNHOKNMNNOLSTIGJJKEOIRDPTLPCTMVOQQPMKJCHILLIRSPNSPRLINGONLKRJJNMLMIHLMMQJHBQFNLJROHGIFNFILKGLKDKAEHJMJMPAGGGFKAGCK@NGFJFHJJDIJHPILLCOGFJJMHKLFILLMIHKFKEA@B@BDF@?EHE;H<MIEQWWX\SUGMGENNSRV[Tc]ZXYNKOKLRIIOPKSIMINLOFLKEGICLJFFJKFJFHE@EDCNUKPWRRQV]TUNWPUSJNFJKDBKNMKTDLHPNTHLSHKJOKOELIMRMHTKJQPJILTOXHJJLKHMGKPDOMGQJKKGPNHKNJNNMNHLMTNHLKNFPOQOGLICDKILMGMULCDSHJE@GJALGDEIEEGILID=JIDDDGJLJLMGGDPMHEKLLKQLUTMGKMG;EBAF@=?A;CEHAEAGECGJM\YVUTNTLLDMWQUXY\ZX]_VQQNMPLKNGIKOPMKMJFOEJLHJFIMFQMIJFJDEHJJKKNOVTP[M[\PVVUYUIOKMLLMINHIKIKIGKOPSKMQMHHPPMJNLMMSMJPROHQLIQFNILHJIJGRJRFKLOMPHGPNFCNLQJMMEEMJOKEMIKKHLQPLLHKLNHNJREPFIIPGCILLJHJOLGA@BHE@IKDELKEDOACFEOPEIHEMRPNNJFKSGSCKEIEHIFC<CEDACI;EJAFLDIKMXUUQPJJMMKNM\WYW_U\TURNKRJHJHLPNSIFPPNCMFG?EIMCOIKOQJNMKBFGJMMSJRQTUSWTQNSOXSQRMMIOHOIGQGRNMGOJGNTQOIWJNNIKDJHQGMNIHMNNKRJPIJPNNRRNOSKLOKLNQOKJIIKJMFRJKKPJPJCWIUKMQQRMNMEPTMORKFJGOHJKFFECEGHIEKIKKGGIHKLLAEHHCMHMBGHKKBJDLEMFKJOEKFFEOOJGHLA>C?=ECNIKHBGFHHIMMUPQKIKQIHMKTZYRXXZVUQRQNQLNHGKNUJFHNMHKLHMDOJPMOKWLKQLNNLNNPQLSJPSLPQQMRNNXOQNISNJQRUVONLFNRKQRGNVNSKOOOIHMLNPMMTDRKJOMLRKHHMJQJEKFRLLNKKDMPLLKNLBKHGNHLMPMOKNLOQPPMNEKJJUJINEJMMIDIBFIHIEMMGCMHHLKGHPMGHGLLKBGEBGELGJNDEKEEGKMJKMJPGQPVLKLOQGA=AFCBJLJGGIEJIJHQKDN?HFLGAFJHVTYY^\ZZLLHJMNLIJMNCMNLGSNGDSILNOQOSTXLRRROMJQNGQIRJNHRNKNMMMLRMOXMJOHPOKPKMNLOOQQORKQMSILQMLQJKFMJKGJOQEGLHQIMNNOBQQKQNKOOLHLJPGORLMKYBQQMJPFIRINPNMEJMLLNLPUPFHHMGRFDIJKHGIGBGELJMEDJKHHHGFHEHGAE>JKCPMEHGGJKLJLGLIJIKSPSPOMRUPKIA>JHGFHJKKPMEAFL@EF?FEBLEIHLTPNVXTRRQPRIMMDIMFG>LOMW?HJHGLOGJPVNPXSUVUUMPRRKNLNLQEIIIEPPSSQLGLUWQPSXUNWPRMRRLNTLPMNPOOGOIHJQJOKRMMFFMKNIKQQLOIIMIKGLMMOIOHJLRTKTJGFZOTBSQGPQMONKMLFOUROOJRROPITEHRMKIMIEEGI?QHHKDDLKDACGHILEKMGBILHFKEDMDNLHIDPJKKOLNJNYZXVOTOGGD@EBEKHEKIPH@JB=??9>CE@@GGGKQIUTUT[WNROIKNKVKHPHLKFJPPLCLHRPPSNTVRSVYZ[TRRRUNHNKFAKLJLOIRPOMKQLIRUTUSTLLKOMJJPMLPHONLKRQJKMJTDMPPMMKMNJMXNQPNNHKLLLRJOCRROIODEMRKKH@ROJIKBKOKLKFIBJXNQMQRQJNNBGILJKLKQOJEIAGCLDNIHGKMGEFLKKMNDEIEHGJJBDJFGNLLNLFCOJEGVQVWMXURKGKDHOINKP@FPPGFIH@9=E@AGADGKGFUKSUTRSOKUPJQGMPDIIEIJKIKODPLJERRWRXWVWPWTWUQNNQMJMEMKFNDNEKUNHHPSHMWWU[RRSLMOMLKILMELOIHHPROYDIQOKLPKPOMMLRGRHPSMMRILGRPHIKJPINIOMBLSOKJNILHLLRSQNKTOTOKRXNHRNMJTM@IMMMDEJFILM@NJJJONCGINFFKEHKJC;NDEOMLDJEPHGIHOMHJNJHLQXOPWP[TREM@JGHIIEKFMIOLF=:AA?BHCLSGDMJKHLTYRNPONMLMNOIMHNLOLJJDIHIKGRSONNVXZ]Y[OSXTSLIRMGPJCRDQNKEOOKONLNVOXT[ZUOLORBHVOKQPMOLJNIQSPJOJHKQPJEJPNOHPPLINKANLCLMLGMNINQRCOKHLNFIOGFJOSRKNDJHHORGMDIQPLNLKJOOGGFILC>CGHSJJHJOIJMKGAALNLKIFDDEAAGDEJIFJGMMNLMLMTJDUPUSPURZJOGJIJJKPGFIGJMEQF=4?7EAEEIMCHDKKPMONRJRSPMHFJFGRMFHOOLJDGPDMGNINNOVUQVV\[SRPOFLKPOLMOJIGJUTHIGPMLPSSYQOTVNRKOMMSMNLJROOJKOJNLOIMKNQPNDIPPJIQMKNOKPEHMMHIDMNHNLKSFKNOJLOLPMKHQQJMOEGJQMNOGKFTPEQNKKCJGGMGKFBHMPLNIDPNHLLGIIIHPDHDEEEKLCICTMJKK?MLGQOJOHIPNTXQSNNGMIIIKKMODCCHJNMKD<<B<?FADHOPLHMJIPURUWUPSNLPRILRNNJMLGGGHSLDLNQHNT\OVNNXRTUMSXJFKCLNGCLKLFLKGIDGHLNWPSZQUQWQNIUNQOFKQRIMLLTONIQDDHJLNMQQQSIKNPDOKLIPROAPKTLQOQQNKMKGNVLNPQPHHIJLMMLHTGKLPQGSMLHKJIIL>GFIHIKCMFJIKCMGNJKPNIOHGDLOKMKIGGFJBULNGGMJMMKMRKHUOMIRINIJNQJEQMMMIIGJKHOA?:E>GEABMMIDFMKGI]TRVTRWVNONRQCLGPNHKFHIHGLKIHDIFHQLOMN\YZZQQNKHKGDGJELDIMQDMGHILJPPTQWSNRMJJPKLMPMMOGLODHFPNHUHMGNJKQKJRLLMJIKKKRMENEMIPNNRPRFRQQMNLKKOLQNGNNQYJJJLNHNAMKQGOMMGMJEHF@KHGHJHGIEIEKOKTILLLLQIMJUJDMIFNFNDMGOGPGHFFEQGHJNIIJDIBEKQLNCINSJJBFCIBD<JFE@GBHGFEPNJQMOJK]XYVX_PNLTHPMMSDJIIHJKEEJIGBLRHIQCGMKKRVKSUMQMOGEALIJKIQGBCMFKHIIGLVMQNOLQIMJFJPVHLPRILGIRJLOFJKMUMIKPKFIHPTVOMMQGGIJRITQJQOIOKPJPGPKQJPPDFSRQHKMNNQMMRLMSKFNKJKJQIIDCHFLPBIINKJEFOHM@GMMMPTILMKOGDDGDKH:GKCJFHIIEJEKMKODHFEDAMHOMJLLFEE>D?DABEEMCHGLIDGMTKWTTJT]aW[SVWYOLDSOKKNLFPHLGHKJKHNIGBEGKIIDKQQSSRSQRJFEGLMGWIIHDI@B@HLJNZRTWSMFUIPLTMMMGSFAFNHKRUNPSCINHLNEROOTNMLQPNMMMPEPRMLOEPNFVVSMNONPKQWMIPMOLLHJO]LJIPQLHIKNMHFGIEIDDDMFCLICBKJDGELTHGFPBEDHIEDNEFEMGGKBBHEIDKLSFJNIHJNBDBAGHEKMPLKII?KGGC=GBCPJFFDDJNMMNTPQNRSVXc[W^WTOPMIQNUKNNHDLPCCJKIMIG@B;GOANIXPWPRVGXTJOFKEPLIEMEBC>DCBKFRNILPLJLOHHKJJHMOBIMJPGLKLQLPGULIRFGLKKJIOHOQHIPJQMOPTHKNQHSLRNFMPOFIWIQFNMGLKIONRHEMGLJCJFHLHJFDHJ@E?NICILMGMGHRITGUNFNJQLIFILJEIHHFIHRKJJFKRJNLPPJIL?A>F?KNGHMPOKGLJFFB<JJNSHEMADKLHPSTUNQUTPZbY\TUYQRKIMLGXGKNSSPNJHJCFDG<E@BFJ>ELLRWZBQLHCHFIAJGLAEJF?CFEALNROOONNQOMTPSGIIILKQKIMIHENJMENONMMMRLNLKPNQKKSHORUNTJHJQHQNLMJPMOJOHNHONPPQJQKKJKLONMRPIDOJMEEMEDKG>IHDKCJHKKFMJQELLPQKKOJHAPQHCNILLEDFGOHISGQNHJMHNFLEIHHNGRTNQOQSMIIMHCILCKCGJCHHEJJLRKONQQMYWXZ[\^UQPNPIPHMJOEMRHQFDBBD?A?FDAEBMKNRMJMVUSOCKHQGKJJICG@CGFI>QHNLQOJI<QKHIIISMLONMFQIQFLHRMMLMLELSINPMNQTNMJKGPGNQPQKMNJOPKPPPSJJQMOHLIMDKQNNKHNNOKMKQKGHLEDLEJFEDEIFKDJGFKFIKGHRQKONKNHIPFCGLIFEJHAEFFFICHNMMKKQHMKEIA@AILKIJNVYPHRTLFKJHLILJHEDDFAIMOOOSQUPRW\Z_[WUYLTFQIJLLCGKTKKLLHEIA=@D>AHJKHSOOMPOTQIQELEMCMHJ=GF>BAFHPRKPHELINMJMJGRIKJJMQQPHHQMLHOLKKFJJJNIIJKIEMMRIPNMORKHSLQTRMZLPJPRNQPCLNQSLFQRLKPJMMEMPMM>HGEIGFMD@BHAACCJJKIOONOJKJNBNESKJMDNJAELCSJNEJHOIHQPJOILJIOPDPE?@BIHGPQRZJMSQOQJHJIFDKCI;DJIGHJGKKPOJWUZ^ZY^SLPROTLLHRJFKNIKHIKF9DC>@BDO@ULORTTTQNQRJGGDIGFQFAF;L=DEHKIDICGDIELOPRLMLISFEHJMJKLLKBJEMPOMONLLOQQIHOFITMMOMTTTNGUJNUPQGMSNTQHTESTKMFHMNGLROPSOMOIIGOJBHDGGDGED@CHCKCJNLMMRNNLEJLGIGIEBPMHJLFKKFMKNGJKJHNPKKOKLN>IEIIHGOLQXORTLSGEPKMDKEGDFH?CAFHIILMMOOROXVS[YTQQMLGKMUKHLLGKLP@JOKIECG@JGDITONWOQZTMTQJSIEKGE@BCCE>CF@DFM>KMLNPK@KEKINKGKJPNNKIKMONDGIMNLJGTMSOSJOOXLQSUMNOLIHRILNROVLPTINHLOVQKEQVWPKNRQKLNHNKLLJMBQKEFHDIHIHCHKGDIIJJTKLFAJEPJEIMHCEPGAKHLKJHKLIHLIMLHIIJJTEMHGBHIJJVURU]QNSSPQJALADFEFFCKIDJFJBHJFTRQV^QZVYTOQMOLLORNIJOIMMMIFHNJFLMGQRYUQNYUU]XTQPVGHKMFBIDB<>BAABB;=HEGFBGNHHCHGRVNHSUMKQMMOJTKSGNKNMINKJQJNQOQSQPVMNOPLURIVOORRIMKPNPNMSLIUFUIKNOFOKJLHMJJIJDQILIFGIGFMBB=CDDKAHIKRHMPHQLBONDBGKLELJHKIJIGQINNMKMQPFMGKIHHFKC<LLQO\XYUWGPFMEMLKCKEOED>AMGJFHKRQMSTZUVXTVNHNJQFLQJIMKONIGFJKJEDJLKUKJRX\YSRW[WSTTUKJKIELA@>;>9?:H:<BDF;HMMOGGOJFMINILLKJDJQFIPPSFJNNQRFLKPTSPOPNOORMMRSRQWNIJSSTJHMUPSKRQKVLGUKQLJQNMLKOMGPKMFMJJFFIJH>FFDDIGEDBEJLMGQINIMINMIDDFODEGTJMBHMPNPJMKICODOJRFLE;DIAFHJWWNRXKUNEGEGNDCM>BJHLDAGDS@FLKFORT\WVINJRTFRKOQMOPNJJJOJEGJKMLSMPMTRX^\aVXTVUMPTDJOKFGC>@@>?C>CBB?C<CBAHFHENLMKKQOHINHSRVLGJOFNGNPUJIHLILRNJHLLMSXRNUKSLSRPMVQQXNOSRPMJSLMKQMOMJHEKLLLSMLFHJKDIJKKDE??HEMAJDMHHIGIDAPIP?KHHIMEFMFNNMNTMIKKGHEMLGLEOGNHMLBF=@><FPRVW\MORIHBEMGKBHHKJHQJFEFCJIEOKSQRYWNKNQOLPPNPHMPJMGPFOKMNJLOSLMQZSTMPX[TYc[MQQQSKQLRJ?BID;A<=A=G;B9<@FHPGMHOOOMGDRINSJJLHUTJMIIMSLNIMMUSQGJJRPORM]LVTQOSLQVROOMIHKRZPNJMKJKMNFLJJLIMGNOFNQJLGFOFJOJA;FHIGJGFFHPIFMGNPICLMIHIFIGMJPLMJHLRIMRKNJNJMKMEIEEAF>DCAJRRPXSNUMKGMJ=NEDKKUGKRRMI??;>BEMKMJLPSQHNLPLINKMNIJOKQNKFPILHIRVVVUWTWNRZVXVRXPKLQPPNLO?HF>=E?FAA<?@G?EBACSHGHOLLHUPQROMQSIHKPROPIQJVPPPOPJNTPSWNZQHURJISSQMQNFPONOOKNKRLMRGNRLIKGKMGIMNJMFOONAEIDDK?ILGDMMJEDOJFMFMHPNNKHF@BBGHGHEJKIGISRJGNMKQPFFDQIGLF<DADHGNBJQPQVVROHLPIDIDJIMTSVMG?ABE>>GLMJKOOJONNNISKERLFLSGFJLNPTQUSQVOOTZLSVSW`VYVTXQQOPQLPQIJEIF>DDFI@;<;:@=@HNJNOMQIKKCMIIKNMIQNGNRMNIMOIRJSLMQTSPMPSMPPKSRPKTLSJRSXMROOMFJDRQMLKKNNDNIKDIORKOKMHMJPJGQFFJKLBKG=?BHMIHKBFFLBHMMADQHQJHJGKHGINGSPJKFIQIHMOKLEFC@A6?=?OQMPRPFOHLMGMNFHIKLLJJDI?A>BEEOKGIFLPRIPGHONIICDKLPKSHSPTLVQPXVTXYXMUQPYSYXVHOQNQWNQKGBGGIBMJIG?<A:A=B>=HCHNMEKPLQQIWENGOMOEOMLULOOJOFTGMQTRQLQHKJMLOLOTJMTJSNKPPQNQOMNNUQNNKNQNROSQKJOGPLJJKLKDMDHJJBJIDEJELFHJKGFCLDGDELGOCIPKGPEJFIJKIFQDOGMJNERMKGN@MKEAEABBJNLFPQXSOOSFFDGHGEIMKJEN@>;AEDGCNIKGLJJJPPFKNPNKNOLOQRNPRYPNSOVSRTQVOUSOVULMKMJNHFFGNKTKOIRJIHHFHACH<@F?@ELJOGNKMRIOKHQOFOIKLQENKLVOQMOWKLOHSTTNKSPRLLUWPQOPPKMNPLSKJTPKMMEUHRLRLPIUHPQJQKHQLJJOEMLGAJDCFBKFNH@HJKGDMCEHCKI@FLHEKHKIOPEPSQMOLKELLMODPMBCGIIIB@CHHFPJVNQMLPKHCNJOGDHDGEDB=G;C@=C?JELGIHOJKRPFINOBLJGROOOMPKQNKVMOTVPNPQOMMRSLSEIKMKMPLLGGIKSLWKNDDG?=C>FBAJFKISMFILPMDOLFHUMSMMUMMSQNVMWKLMVMMNMRPWSNNKLRQQQXSRUNWRPTKHNWOOSSIQTUJOKJSFHONDKMLQDHGLCNNFOEGKHDIDJFJEIFDPKKIKPLHBHLMGDTQKMPIGIUUGPOLLLKFHJSJMGFGHF?CEROPGKFFBCFKFJKJEK=ED@>7A=C;@>?MCEHONJAOPKKPHJFPKRAKQERSPOQQQUOURVOKJPNKTMRDJCOJ@GLHERWQQ\PRUMLC@BCCJD:DILLGOLSELOQQOKGQPMFAJQMHLSOPPOMFNKISTOMJNHRUXNSPTSPQOQLRLELRKXPOICKPJLKNOKOKWFFMMSKBIHSGHNOKFGJKK?IBGLEIDENGFBLIE@ONIICNNJNLTBNPMGHRNLMNSONJONUJDEBDDICFDPFQDMIFDBBICGALAL>;ACBA>?7?;;?LFFIHMAL:TMFPMKLKOHFITIQNPRTQVUUOLRSKILJKMMPRJIIJGIJLMITS[]U\JOLHHEDE@GABCKLNLNFPEHIMHSPKOSLQTJQRNJSNHRKJNJUPMOIUMUMQLSPOQSPLTRNWRQLVWXPPRSNPORJJLNQKKPPKNOIOHEMOHFLLOINDCKDAICGL@DJHJLIIKLKGIFEILQEJPLOTJJKNMFPGPJRKHIPJRDGCJINHDGGIDLEJGACBAEMLMLHA=CE>=GC@@?;EFFNJLEIGGKKMKMOQHEOOGLMUNYOMSTWVPHEJLMFNOHMRROECGLLO@MWKS^TPYNPMIDH>DGAPJFNFMLEMKFLGMFGPOOTMTPMNOPNRMQUDPNSGOMRQNLNPVPNNQSPOQQSCSQJMTLLSQMJMLMMPNKLLJPRPJNRIOLIKPKMGGHIKKGRDOHNA@KIKKJKJJGNNJLHEDNMKQJOOFOMLNJPMHIOGIOINILEKODLDPFFLFGHKHDJ?CCHFHNL<@<3<>D:E;<>?GAKAFOQJOEKPGMRIGHIHPJQPJUVMPVOMNIJMFGJLMDJIGHHKGHIEI@PVX\b\SVTNFIIC?<GNFPIEDOLIPJNNNNRONLQJTMKGLKWSPSSULPQLLPVKIUIOSOTRTUNWOONTROOOFOZOQQKQHPMPKSPTNSHOISJQPQPTEKLMH@FEBBHIEIBLHKJLJDKJDJENOJPRJKPMLMLJMJPHRJGNLSFKNRIKOENJENQJIHLINDFIF@GMIEIHGGKCG<D>:<??=:=9<GDFFEJNHMIKLGLNJKROOKXNRORMNRRQIMLGIDJEIPMOJJHDNFICGOTTT[^Y]WSSKDBE?HCFHFOKIGPRKTILJHMTKIMKOVUJKQMUKONNPKSOQRNJISRNVLLOMOMVKVUSERKQWIPOLOIMMLONQKSMLUYFNMSTHJRSLHNTGEFIGIIIICLKAQIHJLFJJGKKGFNIKKQQOHLTLRNHSQPNPOQIHQOLOFJREKNJJPIODIQELFIILELNICGCBG@BE=<A=?;>=KKEHLGBOJNLHLOOQISORPIMOHKMQTHNLIMF<GGEILMPHHQO>FGJAHPPN[T_Z\RNIICJBBFGHCQOQKHKIOWNOSNRHQLMOOOOPIHNSNDJQXPLTPUKUMMORSPTPNNRUOLRQTQJMHOQKKLJOGKRPLOQKKMJQLXKUZRLJGJDJNMHJMIBIKIJ@HKNPOGEIGIJKKQNRRMNFIGLMSLOOSSOPRPONKLLHPJHMLRQMNSERTLEMOOXGPLFEEKHHI@<H?D?BA>>?IIGIOHOMKGTRILIMIDQNRTUMKHKOOKOPJGGIGNOHLNEOKLMBQGCMIIMRZNPVXONLCFAB@GLHEROMHLHRLONIJOQNVSVGXQNPJTLJMLSNNVVUXRJOSXVRSMPPOPMPKVWPLLKKQILJSPHPIGCXOKKNJPMNOINMPJLQPHOMQHMOHMJK?JIHIIHLEILFHNNIDOHOJIJTLHSGQLPRMIQKFNMLDGKEGKFNIPIQOOIJSLPSNNTYQNJJIEEEELHI>AOFEAAEACBGHJBQISNKHMIMMGEMLLKKMUOOMMEFQMKHIGOGQUKIEGDJFOJP@@OTLWJKUOULMEB>FKEENHLQHMONKUNLKFROJLMQLORHLTPQMNRPJQPPLORNMPOORQNNIPMNPPRMPJLONMPNNIKNGIIOMMWMNILRSNJRUJUHJNPMNOHOSNE>GHTMOGHLMHLJHLJIPTLLWMOLIORKPGMLKOPPGOMKOLEMKPPLMKVZTQTNROLTNS[YWPNQFFKIWKOIHKMGKG=DFBJEFJGRLLLOLKCNDHOHHSMNRSPMMROTGKDFNFDOSNOJLDMECEBEFLCFAFGLNOFLKIE>IIL?NEPINPJMKSOOJQLRIPNLOOMPIOQTNMPOOTMQJPIJSNJHUSQIMNQRLTKKPIFJELMLIFNIVOSKMOLQEQJQVPROVNJPKSOPONILOQIGLLLOIGGHNJSIFWOJHOLOMOOOLNJKTUNLGGKQJNNMNPILMIGQHSZWYRPPNQQWVZXXZGEJGG@KJKHPQGJJFGGDGG>HBEDKMGKNIMFOLKMOJOIKPMOOLNMIQEMLHNQQHMNKLHJH>DD@GGGCFCIFIWPMGKHMLCKMMJROFPOHOLGGMQPNJKPLMQLQRONNTNUPVIONKOWPLQNPQPMLSSPULNMKORTIUHMGHJFIXPOGKGNSNMKUQNKQMSTFUMJMKOHJNKL@LIGFRTIEHDFFPMMIPOOMOOLLPLMLUHJMSLGOTNKTJHGFKBMNQ[[XYTKWRPNVS\VXUQGJBGIMJLTSGFNFLGC?ELGEGK?GCJLO[IILNQUQSJPFOSLQLJJJFPOI?OLITGNGNEBE=F?GLHDHIHLLJHNDL@GLGJEENSOJOIPRSNSIMKLSMJPKQHUOPPJSPQQYPWKPRVNXORQXKPNMQNNQHQMGRLLJSTLVIENJNQMHIMVIIPHMRRSNILXXOMQLGOMLBLKECGJPNKOCNHIOJMKLOMQQEPPSVPQKHIJGPGJKKMRKILLILKQLUS[TTQX]WRQSTUUVUPJOE@HJHNWOGJLFDQ@HICFHGHJK@RGOKNSIGJJPKJIHNGKTGVKHIISOIMPKSPSGGSGDFFHHFGGTJFLFHLLEIFIIEALLIERJHRLOTPNNOFPMNPPVLOSJHQLMLRMLVQRLMMRTLJNMNMNLWJPPKPKPPPJQONFLUHNLNOMEQGLJPRVQJJLNQIMLERJKNIJEKNKGNEKLFJMNPQFCPFPMNQOOSPOIHURLQMLMLQPPKCHJENKELENTSUSGKW^P[SRUTPVVMQJICOINKPHSMCGGIBL@EGPILLKFPLLTPGHINOKMHIDKLQHKMLLMLOGMHNFJNPMLEFEFGGALMGGLQCJLLCJ@NMFILJLKGMPOQFRQSPOOONMPTOHLTJRUHROUEPLKSPUJMQLOSTTFRONVLQNNHMQOGPGLKKNFLJOLDKKPNLPQRQNMOVPLTQMRIJOJMLLJDPILLLIFOGOKSPIOGTOKHOMMNKMRQJIHFLONLLPOQNGJIQTGGROPVZQYSLUSSTYRPSKUPEQJHCNHPKNOOKGBHEIFEJQLMQUNOHKKKFTMJLMGOOEROLKKMCKKMFJEPSOLNTNJLJIJHGEEHQMPMPJMFIEMHIFKKJQNMHOMMMOIQKMSNXGPKQORJXLOSOOIJHKRQSRQMPUNMRRLOONRSKPNQIILLQHHONTIJNMQGPNTMTKNJHPLSUYLRNDRNENFJEJMOJFKMJPALNJNUPKNSQEOLLLNPJGJEMOFNFLLMNKQHGGHSONVZXTRPKPYOWUNWXUSRRVMNTTONJORPRKKHEFFJNIFITKJSRKGKMIIOKHQGJJNKONQMFKQOKQGLHGFJPKJWJOOJIMICELHULPHOMPFCNOOTLJNENLRLKSKHRDLROMSNOSMQLTRLHQMLUUSMTRMFSEOTIIRQONMRROJQKHOHJKLOGOQFNOPLPPFMOMPNQSQQPOMSOFXMPONSWLNMELMMIFCKLSHJJSJJHHRQQVOJMJJPJKGSNOQHFH?KLJIOJMRSSPYTQJVRPXXZXRTNQQWNTQTQOQONIQUNOPIEJRNIMLLITIPWMTOPKSNGOJMPLILLKOMLWOSHPOIJFLSFFLRQNLYOQVMLNLPNVKUHJSSRRZTJTPNRQRLPHFNKHKQVISKUKTNPPINHUVJNMQKPLRHRMSYJONTUOMMMGKKMLMIKPBEJINLLJJIHMMKOJKMNPQMMXQQURROLNTNHIJFDMHBEMGQNHKGEHOPMOFMQENLMIPMPLJMLQJQHPTLLFMQNRGLXPPURSONVYXTTVUPRNNRXOUQTXWPTTWTRNHSNRTKKJOOIGLTPGTMSHLGNNKHIMPNRPJTJKRINLIKEJLFHIHJQRUUYYQVTQMXMZTQRHHRPNF]OUROUOKPNSNOTPJQLGPKTFOL[MJGLPUMMVQU[SONNOOMP[VIMPQMOKMKOMVRRMGDOPVIKJQLMENRFNMNMFLPQLLTMMJTLKJFKOLNGEGFNHLJINDQJLKLNDPMQPNHKSPOQKQJOILLJGHKGKQMTMKNQW\cVUVWWY^`YNONU[QWV\UWYSMUQUSSSJHJMLJMVQSPYORTOXDKKSOKIJOMEPPMNKVROPLOIHFLE>BDBJKOKPRZWY[QWVTSQSUQRSPPTOUZUTVOWRTVPMMPROKPQJMHONOJOLLVMLTPPPQMPNNKLVYQJPMLUQLSNMOQPHNGKMMRJRILLGIPJRJPQGHNPFOKNTPRCPORQPRKMNMOHNHPMMNIQM>JPNLTIQNOJLSHHJKHNIOKEKKRGLQKMPNMMMMGTOWYZYZZSWTUYN[TLGSUQTUT[OOTRJPXHGNWKKNXESMRMVYUVPUNMMJJRNQMOGKMSPIOLIKJOIDKBFDDHENIJQWXKWPU[VVPSVMTXPJSVXa\\[][\PVNRGMLULTJPSMQRMSPVPQTXFQSFQLMPOQUKQFPSONHRGUPRMSJJOLHPOORGRQDFIKKGEJEEMMKQHONPMRJIOKQILLNKCMLEHGINJIDJEEMCHSSKQJMLQDJNGSMIGMLGFQILLSHJMLNLQQMPYRYZ[ZWUU_XYTQWNMYNPKRSUURRPMTPIOMLEOHQMQQJPNT^VYSMQMKJJNOKKJOGKRGQN?JNFF>EEAFG@GPUSOSQ_ZT[S^SUXVNOSSWNTRWYVYX[SQNPQLNHNPHMVJUOTPLNRIPSONNVJTLGQPJNQOQJPNFSNNNIMLPKNKPLPKMJJKMLJJJIJNJKIKJRMNFNOOKMJNMGMOIKSINTLNHHHECIJKJJNRNCNOSQKZLKRPOLEFJOFFIGLHBKMMJOFQKLLPT[_ZY[TY\[V]XSQOPSTTUWVXSMSSKTLKFLPLKFKBNOORbTYTQOUEPNKLRMRMRGPKMINFHLIHJJKIEGLGIKWXRYSU\\PSVW\TSNIOMTOXV^WZYZTXVSTMMLPOJKRPOQNEKUQGOPJNSNRLIRIUOHPPRLHUQSLMMPLRJREPOMNHRLQDMJNOCFLNJIMLPNRKKPFJEPLKNOJKSHLFMDKIBHQGHLJPJMOIIMLPJLKJQPOMIILHGMCLNKLVHJMQGQKHONLQUS^\]\W]ZaS]XPUQNNIQNSUQVNSQGOQFFEJJKMJJMJMTTMWRKKQRFGPNIMOHGIPQINJPHLGGI<CAJFEKIWRSYWQ`]WaVYVUVSSPPLNNRVXUY]YZUXPVKNCIEJJNPQUOOQUPHJNTNOKXMQVWSNPOPKNQOQNVLPKONSDMENHIJFMKKKGMMKMMLHOKIOHNJKOLNEFLSHKFROOILIGMGDEMJGJGNFVPIEFEMSPOLFIJFSHOJFMIDNKFJILGOPLNQSLPPSX`[WTXUWVXZYZWUKMPNWOOMRGRKOLILHNHMKMHKFJMMMKRROOFSINOKUJPKNINJFLGMMOQDEF@EMHINMMK`ZYPZ[_\`ZYSPLVNTHPRPYUXRY^[XLJSHMDPKTLJOOGKRPMHLKMQHKNKQLRTCKRRPSNOJNQNMSPNOLMFPKOHLLIGMKJJNIIJNKNOE