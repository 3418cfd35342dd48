P5
160 128
255
NNMPPPQQOOVRUPUQTRSSQSUSRRVXVSVUVPVRUTRTYTU\YYY]Y\]XVVUUWORRPOKHMHLJHGIFIKLQQOORQMNMRPNKKKMPMNWTUSSSPPJIFGFKPQQSNJJKOMMHDEDHHOQPFHFCFB6:QSXSGGPNJVd^PNHHQWTTFBCKPOLOOJPPPQNTNOUPURWWSVTUUUXVVUWTRTUVVTUWRWVZZ[VY[XZWWYWXSRROPPMMMLJHEGJHKKMOOOQNKNORQPOLKNJGORQWVVURRLLKIDFLRPQPNMMKLJKJCAEGORNSQJFGKJ<>RTXTGIKWSVeeJIKMOSMNDDFDMLMNNMRPOSQRSOSUVSRSUOUTXUVUVWVWWRQWTUSVVVUXYX\WY[ZYXZXWTRQQSSQMOLJIJIIHKLQQSUQQPMLPLOLMJLNMSRNWRTRPNOQOHILMNOKPOJKJJHNH@BCFPTSSPNGIGKD?RXVQMRPQa]]ZTOOWNJIICEIGNKLMNLRQPPQPUSRRQRUTSRVUXUXVWWTVTVRQTPVRVORVWZZWWUVSYRWWSSORSONLNIKJJJJMNQNNSROOMMNLPOPOJJLMKSRRTRTOQKJKLHLLILJKLLJNJJJI@?FIORNMOLJQIH?>MSXTSPUY`ZVTONU\PFEF?DDCIMLMONNPQQPOTRQRRTSVUUSVRSWSSUXUSRVSQRTSRQTTRWXZUZTVUURTSRRPTQQTOMNMKPJNIPPOQNNMMNMPNNRMSMJQMNMPSOTNNNJNKJHIIEAJHMIJFIHCBACMNRJIMQKMCDLLLK\]VOHPWVWbPXa]IC?@<>>BNKFNNOQQTPQRRRVTWUVTUYVWXZVTVTQVUSTRSRPTTTRTVVVUVSSRTUURTSTUSSTSORHLLLLOOJQPKLNMJNNLOONNLNMOOMLMOQTPMOOJLKJLFBEFJKPKFFCDAAFGDJNFKRKH?DNLPTV_[SHM[bX]PVZT@=>=?A<?HMKMMOONNQQRTSSVUQVVUW[WWXUVYVTZTRQNRQQPQQPQVXNRXSSTVVUTRRPWURROMNSNKPNPJPNRLMMJJLKLPLOOOLNMOLMOORNSPMKNPLJHJFHHKPPJFEBABGJNEHJKNKIK@CEHMTYZIMRO[]_YMRTPD;><BFFFIKOPNMRLRSSSWTUUYUTVXWYWRUWXUTWSXTSRQPQTTQTRSTORPUUNSTQVWSTSSVUSTQMQNOQPNRMLLMKKMJHKLKOKPNMLMONMQQRSSPPOPROMNLKLORQLKDFCBKNNKDJMPNRHCJOQUW\XTPRVUS^UPQUSFD@FMMIMKIKHKIONRTPQUUTTVTXUUUTY[XV[TWXUQSUTSRSRTNPOSQSPRSMOSTQSPPSWWWZWVRUPSOQROQMNQOLLKLIHHNLPMNNMJJMNRTVZSTRQTSTRTRRVRRROMDDFKKTSMJJLRROLOS^ZXYWVX_c`^XXVFNDJJNTXWSWXIJKMJNPJPRMWTQSVRVWTSYXYXYUTUVVSWTTSSRRQQROPOPNONRMNNSRRTTRTTUXSSSXRQSQSQNNMNMMLJDIJIKLMLMLMPNMRTVSVVUYWYRRRVWXUSRRNOIFEKSXTOHFLTTRSSS``YUWTVZcXX\LNKONIQU[`\Z\ZFJJNNOKORTPTSVSTWXXXWUXWWZTVWUUUTRROTUQNQQSOLKMOPMQPOQOQVPTTSUUWWVWRTRPPQRPQQNLKJLKIFIMJQKMNLMNPNWXVZ\ZYYXYYTWYYYSPNGGAIKSROFDAFPSMQPVbaS[\Z^j[UULKQPKPQUWZVUWTUHOGQPJPRSSQQTUTVU]XUWXYUYYXWSYSWUQSSQRQPMRPNPOSNKNMMRRSRQRRVZYVZUWTUUVVQQQTSPQKKHGLGFILMMLNPNOLOUVSWYXZZX[XYZXYPSUPJKDEHFMNIFAGKTVTWQUZYPRa_ej[QVOQIMNNPYTUQUVROKHMNJOORQSTVTVVWYYVWW]XWXUTXYUVVVUTTRSNSOPOPRMRNMPOONPQSSVWSWXWUVVWVUUSQPPMRQQMLMMGHHGILNLNHKJLOOQROWY][[][\UVURRPLLKHGGFKFJJEHNX^_a[Z\TKGZY``\[TPQJNIFELKMIMQLMJJMLKMPPOSSUVUVSWXXVVT[VVZYYSUSUUVTTRONQOQNOPRMPNOQQUQMRTTSUTWXVVVTVUVSQTTORTOPMMJLJGJHMKJKKILLMLOOQTUX[]\`[WWUURQNKGFGECHKLKLIMYabb\ZWWLNVUYa\VLJTJPJCJEFGKKNEIHLPLMOMSPRVSXUUVWWWSXWTYXVWWYTXWSTPQTORUQQSRRPRMSPPQRQTRSSXUVRUXTYSSNWSRVUSPPRPPPJGGKHJLHLOOIHLMJOPNRS[W]_]XWPRTNQOGHDBFCHNOVRMQZ`XVVVYXPNMOURUZJNTVVTNKHIJQOIGDLMIOJNQOQQRTPTUSYTYWSWUZXUWUVUTURVTRTSOSRQQQURPQPSSQTQOPPTSSWQWRRUTWTRVWTSQTRRMQLIMIJLKHKOOOKLLHLJLKLQRXXYYYVSPRLMJHHGFJIHLPTNOSRXRPPLOPTTPRRMWQLCNQSSIKQNRRPJGHIILPOPQRTUTRVTTUXUW[UWUUXXVXTTRSUVQSPSUTSPUSTVRUUSWVRTWQRSQRUVSUUSXWUSRUQTQSRQQPLIJHHMIGLKPQNRNOLJGKNKQSV[VTROPKQLJMJLMIHFLPOOQTTQPKTVSY^XUZSQYRNCFKY\MGLNRQHPQPKPMOMMRRUQTQSTPUWUWVXWUTYSYUVSUUOVRTQRTSURRWQTXUXXWVUUWSURTQRPSVSUTUUTTRSVRTUUQOMLMJJGHGKMNRRKNJJIIHLLOMOQPOLJNLELLKMONLIGKKNMMKMMMOTWUX_a[\TPaUC?ERY]UPPNTMTTZWNNNPLLPSROSUTTXXXWSTV[VXVVTYTTRXRQUQQSQURRWSUVXUYXVZWWUVTUQQORRRTSUUTWWTTSOQUVPQNLKKLHKKLKLQRPKLKHILIJLKLOKNJKHJLPMPONNONKIKMOHGKKNPVUQSYbb_IMV`M?DHRSZ^XZVPWYYZNOQPPQRTQRQRSSUXWUWTWUSQTVQUOPVXPSRQROSUTTUV]Y[XZYYZWWWVTVQRTPQQSPWVXYUTWVTVSTROPMKJJMGJLNSOLPMIIHLHLKJMPJNIFFGKKOQRXROQQOGLSNIJOPUSXUMNTU]aWP^]GAGPRU\\\WTQQWY[LLMMLRTORQRVTWSUVWYVWVXURVQSTSRPVQOQNTVSVVW[XXVYW]^XYWVYRZSPPSOUUWXUWWVTSTUVTPPNLNJIKIJLOOORQJONMJLFKHKINOMKECBHJORTTTSVRTSQSRRTXZXTTSKMNLOQU\NMRTXTIL\ZYSOOMOPUTPORQLRUURVQXVUUUUUWSSVVSURTSQRRMRSVRRUVTWU[XYY[[YZXWXVWUSPSQQORRVWUVUSZWVUUROPPOJLJIILKMPRTQRPNJIHEKNOOLKONHIGFLNUTTVSWRWVXWZZYZYVTVXPLQRJITUKN[PZXOLU[ZSOMJKJNPLTMQQTPOUPRTTRVUTQUUTTTSRSNRPRMPQOPSQPVVSY\X\\\`[^\YZXXURTSRSTUVUVUWWWVXVRSRPILLPLLHLGOPONSQPORMLKHMSPPONNKDFGILQQUYUWWVSSRTU]VVROVSWOMIMTTTSXTU^__MSSX\]UTFGDDQNPQQPOQUTRSQVVSVRQPTRUUQQQRPQQPOLLTNSRUUWW]X^]X`X\ZZZYWVUVXOSWVUZVWUUVVWUNTQQMNLJKIJIJLNQQQVSRMNKMLNNOQRNNMGLFKQPSXXVWSUVRRSTVRLFINONOJOKRQXXc^Z\\[VSHO\TOPGBEJPONJPRRQUPORSRWQQPSRSSTPSRPQNRQQPPJRPOQVRYWVXZ\]Z\[[]XZVUTZXURUTTW[XXUYTQURQNNMJIKJIJMJIPRQSSOQPJLKMPQPPNOPKLJKLOQV]\\USTUSRTPQUGDBFLJRPWOLMPQ]WSV\]QQFFIECGFCLMMTONPPNNOPONPPQOKVTQUTRTQOPSQURKMONORORTWUVZXZ^Z[W^[W\XXWUYUSWTYVZZYVYUXTTSQLMNKHKJIHKKORRUVSTURJJLMMQPOOLKGEHJNLSTYZX[URPPPNMSLACADIMPRQNIO[V[TMOSXHCE?IH>;CIOPRQROQMQPQOOTLPQQTSNQPNOPSSOPOQQNMMPRRMOQVUVZ][\]ZZ\]XXWVXUWYSVWUXVXXUWZUQPTSOOHKLIIJJJOMOQTTXWPPNPHNPTPPNHHGIHGHQSW\\ZYXTQOMMMLKE?@AEGKFCJINVXQSNHGMFAAFDDDFJQSQRTMMSSOMTSMRPPRTPURTPRMUNONLNPPLLKOPNRQSQTUXY\\Y]Y]YX[VWVV\VXXWYWW[YX\VWQROMMNKJLKILMOOTQSUXVVPQQONMOSQNMIEEFGHKNRRVSSUUZLMNQSRJFE@AILGA@E@BWXQOJLKUCFCACBILSTTYOUNRRMNONMMNPLOTPQSRQSPRMPMMNNNPMKKKOOPTURTV[WXWWVWYXYVXVZWYUZXWWZ[VXTUTRQROKKKILJKJJRPNRRSVRTTPRMPMPPNLEFDEEEHKPWTSSRTWQTSSW\XWNEFDIONE@EHHTNHJELSK:?;?A>?JRYVbORPMMPOLMQQMQQPMPPRSNOPPOMKONLNKKNQLMNPQRSSUYVX[TXXZVXWXUXXYTXWYYVWYXVSRSSQOOOMJIJKJLJSPSUVXUSWOSROVLNQKG@E?FIJDNRVWTNRSSSVY\[\ZOGEIJNNH><IPOSMQMLMI99?@>BAFQW]_ORSPONNNLLOJMOIPNONPOOOPQNLMNNOJNIKJOPOOTSQVUVZZ\YWVTWXVYYYZYYW[UWYUWWUSNPQONMMOMJMRPRQQRRTUSSPQRRTUUOHHFAF?EHGJORRRQOVXTZYWW\\SMLFLLTNEB=GCCFCKFDLGC>NLCEHEPUW\POPPPONPINOMLOMQMPMOPNPQRNNOMMOLLPKMLQNOQRWTS[UWVTTXVZW[WWYZZWTWUVVXVWWSQPQRMLKNNLNPMQQUTYVTTTRTRVTYVQKLDIFGHFHLLOQSVSTY\^Y\W]\WMGHJPUTKH@EH?DBOLFNOGCIHECHILGOLPQONLQMLJKLPOKKMLLMMOOOMONNKLLLKKKILPOMPUTSPWRSTWWYTWWVY[X\UXXWSZSXUTXUTPRQMLNPONLMPPPQQVTRWSPPSSTUSTROPJHKIMIEIMTSQUYW\^[Z\_X]YOABGPUUWRNKLVY\^REON24<AIMNIMFB@MQMMLPMJMJLKJMNIKMONPNQOLMQNOMNINNILKLPPQSPQURTWUUXWVTRWZWW\XVZTWUTRSQRSQQPONMNPMOOLSSPTURSQKTPPRXVVTTQMPOKJQJGMOUTVV][`]_b_]_]ZPHFIQQSUNIDM]][_IIGC5669IKNNNHB>NPPMMNLLKNKKHJMJJRPMNOQNNNNKMPNJKKKKMMKQQSSSRTTVVSUUTXUVXWWVUUVUURTTSTPRQNNMLOLMMKNRPQRVTSORQNNNSWVVTXPQSPSMLJHOROSPVZ\^b^ccYVVWTNOQUTTOMDLXVa^]PQVP=A<>MQQMGGDCOOQNNLOHLKJJHLMMMLQLRLOPNMJPLLMNLLLLNMOOORPPTUUYTUUXTWXSUVXWZSUVVUQRTOTOMNKNMKJHJLNQPRTSXSOPPOPORUTUQYOVRSPJJIIMQRQSWUZZ\]b[RT\WSTMPVXRIOGOTY]XZURRUJD>DMTRKDGFEPNPKMMQNKLJLIMPKQNMNONMOOQQMOLNSJNLIRORPOORTSQTRSVVUQVTXWYTQUVRSSRNQQRMPOKHKLLMLHLMNRVSWZSUQRPPNPSQTTWUVPRJIJHINPUUVTUWY[W_[QSVTUVPOSRNQV\TS\VRQMMJSLGLKDAEABDJMSMNLOLLMLJPKLNMKORLPPQQJKOLNNTLLMKPMRKKQNRLRTOSRSZTVVVVWSXZVTRTSRNNQRONOLLILKFFIIKKMSUTWTSPMQMROOPQTQSTUSQKEHCDMNQTVTXXX\^YYTOUTSMMNRSRQ[\OLbY[]SNHNAGKNEBCDBHMQQNKJOKKFKKKJFHKNNNOQMRSRPPMMONMPPJNPNQOLPPSURVUOTUTUSVUSTSRRURSTPPROPKOPLMEILGIKFOKMPRRQSSNNPOMLKQPNSTNOPLNECEEOQRUTYX[\`]\VSOVTONGFPQUXTPU[YRLOJG=IHHSSFDGNMLJHPPLJNNMIKJFIJEMNHLONPOPKOQSPNOLLKOPNONRKSMQNOQUQRUUTRRSWTVSTRPTUNOLSQNONLMIKJHGJGKKJOPQRQOQKMHHKMPPSPRSQMJLHICGIQPOTX\Z_ZYUQMLNQQNKGOZ[ZQMR^XLMPSI?HIJRMDFPNPKGFONLJOKIJJMKLHJMKMLOPPRMSPUNQONOPNMJORLKLLSQOPQTORQTQTVVXVTWSRSTQNROPMPNPOOHKKMLLGKMJOMPQRQOKHJMKMRNNRTPMJGJEEIFJHLOQS[^ZWOKLHLJPPSOPTYUQKLPQPRUNhc^_[\RPKGBJMMEHNLLLINLLHHKHMOOPNPROORMTQUQPPRROOONORONOMPOOOPRSVUSSTSSURUTQQTRPQRMONLNPNIILKJLIIHMHNNPNROKIIJHIMOOPQSNNLKIJHJGGFMLQW\\ZSNJGIEGNQLMPQVRPLHEIPYMJlpf`[ZLMRG@?HIHEPKMIONLMMIIJNLKMNNMRPMRRRQPRSPNRONQPRMMNOQOQPPUTRTUVTQRRQVTQTVORMMRMNOJMLNMLPLIMEMHJOOLKNLLNKMHGOMQNQONIJJJGKLJGFIJOTYYXOMFGAABJONIKSTPIHMXYX]W\gseg[VRULEA@AFECPPMLLIJILKIJMONNPPNRPQVNPQVQPMNPQOROMOPOLPPLORRRORSTQVROOWSQOSMOQOMMPKQLTMUPMNGIHHJHHKMLJKLKGIHJIJIHOLLHJGHMOLKPKILMSV[WNHA???BELPFHPROGILYWNSTYcgceOLTNNEDD>DF@NOHNJMHQGHJMNLLJPPOQMPOROTRORPMQLQNRONPTPQNMOPOTPSRSVQUUQOSRQONNQONOMMLOQNSMNPMNEHJHHMLKHJLIIMHEHIEIOJIMKJMMMRNOKGMQVSSOHBCG@?@FKQPMWYTRI@KC9>KINMYUKEOKSWNLGEDDOLJKNGIKIOLILNOOOKRSOLTTPORSMRQRQQQSPOMQPOPMPSMQSRTTSUSRQTNSQQOLKONLPNMOROQOKLNMIIBEJGKGGLKHKJFJIJLLLIIJNKMNQOPOOHGKNRTNG>BBDEAEJRMQWXWVGFEK8:ELLX^REDLIRXRQFFEDJKLKOMQEILLLJKOPMOQOOPOQRTOTQPRRQPQQNNNNQNOOLQPQUSRRTQQTPSMPSNPPMSLPPNQQRQMQNKJJJIGGGIILKIIMMIKIHEMGLONJKJOPQPXSPRKLPPMOID@GDCBGNMNOZXWSNPGB9BCIQULPUSWQJKMHFHH@MMNQMLOLJJKMKMOTMPRQSQRNONQMNONONQNQRQOLPNMMONNOSPQQTRQPNRRMPJKNPSNSMPQNRNRNQPMKLKIIGGIHIKLLNLLNPOKLJIHNMNPOMRSUNMLMQQPOLIMMLIELLOQOURQLLLGEJAKHRKBKPVVWBKIFFFHGLJKJLLFLLKJOMLOOLSPSPRPORMQQQMNQQNONLPNMMNMLLNNPPTVUTRSPSTQNUNPIJPPPPROQPRMTRNMNHJIMJGMKNKLNNNOPQNNNIOFKNPRORSVUTOQPMSOSOTYVZSMLRRLHJIE@JIR[[X][@@FNDE;ANKKGKLHILPOJMMOMLKOOMKORMQLSQPPKOUQLNPOMLQNNLPMMOLKNJMOPNPQRRVRUPRRQOLPOOOOPSOOQQSSSSPPNMMIHHHNGNQNQQVKQRSPPOLIKOQMPNXUWSOLNONRVW\^bZTROOJFICHFGGKOUSV^_E:ALC?07OOHELMMNQNJMJPQMNPOIRLOTMJPQPNNPSQQNQNNMONNIIKNLKMLNOKSPSOPSPQTPPPONPRNQONPOROQNOQQPSQQRNJKGJLMNPPRRRUPTSPQTQNMILOMQQQROTSLNPORW[]c_`TQQOIJJGHGEOTPQS\afNGE@388DLOKELPOJPNMNMOJKKMKOLJPPQOPRPNRNOQMPONOMNOJLKKKIJLKKJLMMNOTUQVROSOQOPRRPPOONMTQTPNTSTQURPLMEKLKQPRQUTTQSRRSOOONKLOPPMMORNMNPMSRTW]ab\]XWKFLHICFEKSRTYX__EIE;46@EIQNLJQMPOPLPOKMMNLMLNNOQTLOPPPRONQPPQLNMMLNOPLLKKKIMNNNPPRSRTSTMQTSQRPQPRRSNQQQRPRQVTSTPOQLLKKKPRSQVTTVQPRRNQQLLOPQRKPLGJKJIJPOQY\]_cb^\MFDIMLDJJLSRMIV^OMTUPJ=CJVXTTVOOLLLKNLONNMKOLLNNRNRMOQKOOLNOMPOIMOKJKNKKMLOJHJMIQOQPQSPVRPROOOPROQRRVPQSSTUZSVSRRMOJKLOLPQRTTQTUPPMONPKONTPLKLLKJKJKLLNMUZ_``ch[MBFGGFJEHQXRRPa]QGRONLBFQUXUVSOMLIKMONPLOJNPNLKKUQONRPPLNPNQLNPLLOMONLJMLKKJIHKNNQNPQOSOSPQOQTPVNPTNOTQVTURUXTTTQPKNJLMNRQWQURRTNRLHMJKKKPPONKMKMMLJOLQUPVX]ccaZJHJKIIJHHRTQVWY[JCBB:;BHY_UUVTQNPMMKNMLLOLNMMNOPNRTQMPQQROLLOMLKPGLMMLKJJILGLKLMOMNPQNTROPONRUQUTSTPPOPPQXURSSTRSLMJKLNPRSOUUTSOOIIJIKFKMNOQQPNOKPPPJMJRQY[`\__\RPQMJKMLFLPNTTXZMLE@@:DGY^RJQQLOMQNOJLHMKNONOPPJQTQRMOSNSPJMOOMOQPKMNNLNLHMKNLJLKLPQNNMNPNRPSTMPTVQOUPRUTSVRQOPUOQLNNNNLVPUTTSROONIIGEIKJPQRPROMNSSTSNNRUXXXUSYWXYTVYZ[QB<9>HLDGMKTLNNHIRQHFONACKLMKMMKMMPMNINNQOQMPPOOQPONMLMPOOPMQOMKKLJJJMJJNKKNOQNOPMQNNPSTQRORRROQSPNTPLPORMOIMMNMOSPQUOTOPMNMJFDFKKMRPNQPQTRXRROQNUXWWSQPSZZUYY^WL=<=AHI9@PSSMOVPJJFIHKLBCLOLMONOIPMMLMOMOSOROQNKPLROOMOOOOIQLPMNKLMJLMHIHLKNMOKLONMNNMSPQRQORQPOUNPQQMPNNNMJLQKLMOQRQQRSNQIHJEHHHLLRPURPOWRTUUQQOQVVSVMOOSUTUONYUD;CE;B>=MJOEJOGDIGENJNEEOLNRNNLNLKONLMNQPROLRMNSOPKONMROOQLNMLLMHKMLLKMILPMNOKNNPQPSNPOLPOOSOSMPOMRKPLMJJKKKMKLSPOOROQQLMILJCEFHKNTPQQQQQSWPVVVQWUTVWQOQVTXSMQWTAAECA?A=KKQGIDFA?>DNMJHONMLLOLNLNKMPNNKOPSPOLRMMOPMOPONPNORPONLIHLHILKKLMJLKMPMKMONNSKSQQSPQOPPNPRNNOMOIKKKPJIPNMNNUPSRQMKGHGFGDIQMLRPOORMPQUXUVRSQT]Y\VTUTQMMQQVWRO@=9CSWSQHJDCGIIKIILSOOOLNONONNQQNNQQNQRPPSSNOMNQQLOOOQPOMRNLOLIJKJLKMLNLNNKMONMRPONRPQQOQPPPMNLNNKIOHLLNOKKPPPRRROQLJJGDFGCIILLPQOPMINJKRQNPTQUS]_[VUQMPPQHKTYXN@9?BWWRRKHFIKNNKHJFMNMKQQNMMPINMMMOQPPNOSQRSNNLORQRPROQSMNMJQIMKLJMNMKNQMNMKOLOOKPPRPPONPMRQQQNLKILLLKJJILPNOQQRSQNIKJFIGDHJHNKOLJLJLMLKLPRQPSVY]]]XLKLLSTRMHOYQ@HNSV[LIJDJKLOJOMICDONLIQPNKJNPPLORSNNOPMROPPRUOSOPPPPPMQMMPIMQKMLPNKNJRPPQPPOQSRNOPTQPQMNPNQONLKKPKFLLNKRRMNPNNNNMJFJLJHJMNPKMOMJLPQLMLMMPKQVSUZXXSNLJOVRSTFKVOPO[PVWNMJEPQSNHKKHCEOQOMOKOJOPTPMRNORPQQKNSQNOPLROPMLQSNMPMKPNKPLFMJINLOMNLQLOMMOOMNNRTPPMLQOMNOLOKKNIOLNMSKNNPNSMONLMMJJKKHNPPOQOOQTQOKMPLMQVQQQTRPRKKNSNSOPPSQRQTQQRSRMLRQQNQMSOKJOPNQNQLNPQNQQORNRTMOQOPRRNRMKJOOMOOPPPMOLMLPIJLPLJQMONLMPQKOMQQOONRPLLRMPQNOJNMMLMNNPOOQNLLQQOOONONNNNLKNNLMJJKMPQQOUMQPMTTPQRQPMQNNQORNOSOPLRQRSTROQPPQPQSPRROQJQNQOPPMORPMPQPPMLQNOOSNMMNMRQQRNNPQQQMQOOMNONPLMNPKTONMORMONOPONOPNNQMOQNRJMOPLMJOOSRMQOQORPLNOMSKQJPPTRRKMOMSSNPQONLNQOQOSQQOQPOSRSQQRRRQSRPQQONVRSUTMTNOOOQPNMNLOLKPMPMQNOQMQQSQOROSQQQQQSOOQSRPPPJQLLONNOMNOLKOQNNQQNNSPQOPOPRQOQPMPRNPQPRKNQNNSQORPSQQPOPOOOOOOSQQOOQOMNPQQNKNMOUPPONOJOSOPROPMLPTRQOPPOLPSOROQQOOMORPMRMPTTQNPMNPOMLLNNMRROPNOSPQRROOSOPMOOSUQNOOQLRORNONIOOOMSLKQRNRONQQRNQONPPNQNMMNQLPPMOTNRONOQSOPPMPQQTMOTRNOPRUPPMPNSOQPMQSQQOOQPNMQOOSOOROPNQPRNNPPSMMPPMQRMPSQPRPQPPMMQOPQNMQNQONOQPNQQLSQNPSPPNRSQSORPPOMNQPMMKRNNPNMQSNQQNSTOSQPQQMQOOOMJORPQPMPSONPRNQSNOOQPMNMQPQPMOMNPPPRNNOPPPNNRMLPNNPNPQPQRONQRPRVNPRSOOLNQRIPQOMLQNQSPPOOPPORNRPQRTPPNQMPRNKQSOOPNOOPONQSRROQJOPPMNQOOJSLOPPUQRPQNPOQQMPOMPMOPSQPNRSPPMMRMRSPRSOPRLSOQNLPMOOPOQMRNSOOMOSQRNIPKOPNPPPTSORNMNRPNSTPNQQNNSTNNOPPOQORQPPQMOTNQQRQOQNLONSSNNONRSNMRPQTPQPQMSPTQPMPSQNQRPQOPROPOPNONNQPOQNOORQPOPOQPOOPPUOOQTRNOOQNSNPNRPPPNNOLNNNNSOSROQQRPQPMOORPOSNNNORQSNKOPRPNQPPOOOPSQQQOPTPQKTPQPRSOOQOQPOOQJPQNNMOKMQOOPOMOPNPPOOOPTTRNQOPOORTNUQPROLRNNONPRNOQOQQNPNSPRMQPRNTOPNRPRSPQMJPPQOQNRSSLNPNPRPNRNOROLOPQRQMPSMRPNOQSPNOOPQSMPUOORQQSPPPQNSNNRLPPMQRLROQLNPNPRMNNNOOMPOMONPNPMMPNMQPTRNOQOTPTOQNPQNQONQQNPPQOQSRPSLPRPOOQOLONQNRRROPQMOSQQPNRMNRNOMOQNPOOLPRMLKOOPRUMNSRROSNMROOPROQMNPNROPSPUOOVPTRSQPSNNORTMSPOPOROPMPNQQLQQOLPPOPLMOOSNKROPQPQMLPPQPRQONQNRSRQOQOSQQPRROMQPOQNPNNSQPQPNPNNMSRNMQPMLQOPRPNOQSMQNTMNNRNRMLQQPRORTQNSRPTSPPQOQORNQSQOOONRSQSONMRPPPRNRPOQPSPRSMPOPTPRUQNSPROPVRPNLKPRQRNTPPQOPROLONQSQRNTSQPPROOSMOPLPMQPNQOPRLOQTNMRQQROQONPSQQPNMOLPQPROMSQQRPQLNROPNOLPLQMNOQVNPQOORPPTQQQNPPSQQQPSRSONPNOORPMNSPPQSQLQPQRPNMQOMPMQPSRPTORONPQRORPNMOOMUOROQOOQQMPPOQPOPSPPSONPOSNMOQPQQSNRQPPQMMPOOQQRQNINPQQLOMOPNKOORROOQQNNKNQSRQOORRQOMQNPMOOSQPNOPQPPPPOQQNQPTLTRPQOSOPLTNQOTPPSNQOPONNONLRMNRQQORQQPOOQPPOOSNPPORONQOSNRSNUQPPPPRMNTNNUQPROPSOQPQNLQOQQORQUQOPQNMOTPQOPMSQQQQQNQQOPPQPPTPNPROSMQSTPRPRONNQOQQPOPPMOONSNRPRRNNNOTONPPNQOPLPOPMQQQMRLRSQOLMPSQOSTQOTRQSONQQLQNOUQMPSSQOPPMOUPNOONOMMQNORPPPPPOOQQKQMOQLPRPLPPSRTSPQRNONPQMQPMQORQQPRRPORNRPRTPRORNOPTNORMOPTPQNNOOQTQPNTPNNOTQOPPQPNPSMPQSRPSRQOPMQPROORORPQPPQROQLRQJURTPTVPNNSOOPNNQNTNORPQOOMVNORPNOOSQRQNMQLPNMOQUPONOSQSPPRQVQSOSQPRPORQNOOONPQLMPMQMSMPPPPQNPNQOQRPQONMOONONMNUOKPPNRPPRTPOMMQOSRMPTPPPNMRPQNQMNOPSOQPMQOPPNPROPPQMRORLORMQPOROPNTQNQNSSOMOOQSMNQSPORQNQPNNOOMOQOQMORQPOMTOOPORPNQPOTQPQROSQMSNOPMNOPQPRQOSOMOPPPQPQPQORPQQRPTMQPROPRSPPONMNORPTNPORMQRPSSQOPLRQRQVOQQPKPPLPNQOSOSRJOPQNLOMOOSRPRPSOQRMQPOMOPROQQQNOQQNQRRQOOUQSQTMRONUOOPQMNRQOMQONQPTPNPOTRTPROPPLSNQTMSQPPPNNPOLQKPQPOPOQNSRPPOQQPQOQTQNSPQRPNQQMPOQOPQRQSNQRSRNLPMOQNTTROQSRSRRPPQNTQQSNNQNNPPROLOTRKOOOORROOQPQOPNPRORQMRMQPPQQNMOOMRMNRPQNPONPORPMLRROPQNPOPOQQRRQQQPOMNPORPNNNORPRONNTROPNQNQQPOPONPNSPOOQPPPQONRRQMLOPPKQOLQPOPNPQQPMNOPSOQSQPPNNOMPPRRPSNPNOQOQRRQLRRPTMQQQPSQQOPQPPMOKRROMQQRQROONRPPQRSQNOQPRNSQOOOOQPNLLOPQPQSQPSQRRKQMOLSNVOPRNMOQLKQONMMQQPRPROMMPNLRRPRRQOPPTPPNORLPQQQSOMPNMUOOPONTNNOONOOPOSOSMMMPNRONTNLRNPNRPQOOPQRQOONQOPQNQTPUNNPQQPROPQSMOVMNQNMPPPQNLPQNPQONPOOPNONOMOPOPOPOSPPPQORVPORLNRQQOPQNVRRNNOPQOORNQRPPQRNSQOPQMOTNRPLQSPSQLNSPQQQQSPNQMQSPNSKNQSNRLONOKUNOOOSPRONLRRKPONQRMQNNPPPOMMQPPOOOOQPQOQMLRRNSNNPPORTQSPQLPPPNPPNQPRRNPPQLSPPQONPQPORRPSQRPQQRMPPORRQSOOTRRRONMRPMUOQRRPSMNRNRPRNOMSSPUOPROQOTQNQOQNRPQQROPTRQSPQQRRPRTNPPOOQOSNNMRSKNQPNRTRRTQOMNRPUPQQMQPMPPSMTSKRQNTQRQPQLQSOPKPPPOPQPOPQMRUNQTNONPQRRQMPSOMNROQPRPNPPSPQQSPRQPRMOQQPRPPNPPLOORQQKPNPQONRQRRQQRRQMOPLOPPNNOPPOSPSUPOOPTOPRMUOMOOQPPPPMPMQKRLRTNMQRRLRQOMOLPNRNQNMOONNPQQQPMPPSRSTQQOTOPKOSPOPRNNRPORRNOOQMQTQMQOMROQQPRMPNPOPONRPRRNRWPNPONQOQQPOMKMNPPPKOQNPPPNQONTSQSQPRSORPLPPRNQOROQPPPPOLNTNSRNROOMORPPQORTNOQOROPORQMOKQPSMOTOQPRPQRPQOPQPRONNQQQPPQNPSUOQMNOPSOQUUQQSSOOOQNQMLRSOROPQQOQTOPRLPMSSORPTOQSPRLMNQQRQQQNONORRRQSMNPNPQRTSPQQOPONMMQOKQNPNNOPNPOROMPOPPRQQRPNKNMNNRQLNNORLQPPRRNLPQLLSNRROQNNPMPQQOMROQLLQPRQMOPQMRRPRLOQRRPNNPSSQPQRSPMOOPTQPOOTORQLULRQQQQMONPPQOOUNNQRQPNNRPQSPNQQQPPQQNNNNSQRPONPQQNQONNLROONUQRPTNOQTTNNSOPORPRPPNMTNKQNPQQQNKPQMPPPNRQORQQROONPORTVPNNRMRPMMMPPPQNOMSOPOSMPOORRQPQSPQOTNNONQMNPOQPPPOPOQVQRQRNPOSOOOSRROPNOOQRONPOOQPRNLQQORMNRLQOPQPNOOSSRQNNQJPNOPQMOPPUPQPPLSPNTPMOQOOQQPVPQOOMOTRQLRORMOQRUSLPSPQRQPROPPSPPQPPTOMOOLTPRRPNRPRRQQNSONNQNRONPRRTOOQSOOQRPONOPORTQRPPORPTNROMPQNINOOSQPNRNRPNQRSOQPQOPNPOTQPPQNPOPQOPRTMQPKMMQRUMSOPPMMMRRRSMQPPQOQOLQMLPLQOOMRNQQMOQQPONONTQPURQPTRSPPQOUNNSQNPPTQPQRQPNRPOSSTRPOLNPNPONQSSMPMQRNNQQOLRPQSONNOQOPPPLNURPOQPOPQNSSRMPOPOMSRRQQOPRQQORMOOOTQPSPPPROOPPOOMOQOSPNRSOSPNNNTQSNRROLNQSQMQORPSWSRNQSNSPPMMNPOPRONPLOPQRSORQROSOPPNQRMQPRQQTONPONMNPQQTPQQSORPPRPQROPONROOOTRMQQOQOQPPPPPOPONLNQPOPPKSSMRNRQPQUQQMQOUQORPQLPPNOOONNOKPQQOQMPQPPOQTNRPNOORSTNSNPRSKNOSQPNPSNNTNMPQMNNQPQNRROONONOPRPRSOTRRRPOORNNNPPOSQQQPRNOOORSPNQOOOORQTOUQRNOSQQNPOONPMNORTPOTQNNQNSRQQQPNOONRPSNPOMPQNRLPOTQLPNNORMPSMRRONRTRPOOMNMRPRQLPRPOQQPTOQROPQOPMQPNQRQSRRPSNRMOUOPRONLOOQNPSSRQPQSRKOPRRQRROOPOQQQNPPSPNQQQPOQPOPQOQMOTSNSRPRPPNPNOOSRQQOORPKVROLQORSRRRRORLOPNQQSURMNNRRSSQMPTPMNRPPQPQRSPOTORSPPNPQOOPRLRRTSMPNPNRQOORQSSLOSRPROQQPPPORMQORPRSPPNSMQPPLMSSRLPQOQPOQQQPNQPSSOWOQQPRRPNNLQOPRPOTNQOSQNORQSSROPOQOSPNLNQPPRRROOOOOOQRNPSMONMQQPQRPPSOPOORROOPSNQPLSQMPOQRNNMPPOPQONQPQTSQTQRRQROONROLPPTOTOVQQQSQTRRTONOONQQQOSTRNSRPNSPOQQRQQQNPQNPNPKMOPPPQNPMRPNPSRPPPPRPTTRSPRMRRPNQSOPRNROPNQTQPOROPQQPPPLONQOTQMOMOPNOMSQOQQSOUPOQNRLPQOPPQTOPOQQTSQLQRRPSQLRQONOOPLORROMOPOONMOPQQNOTNQMPRQNSKMORPPRNQMOTMQOPRRQRRPPLLQMRPRONOQOQPQQOPOSQPNSSQRSOPSNOPOQSOMPMPPTOPRPRQNNPSQQTQSPPQPNNQQOQOONQLPPPLQQNQPMOORQNSPQRNRQRNOSRPRQOQROQORPSPRPOOMMTORTRNPMMPPMSQTLLQPONOPMQOLOQOPOMNOSONMRRPNPPQRQQONRQNPOORRLMQQNQQRPRPRMRQLPROSLPPONORRPPNOSMTSNSTRPSOOOSQOPMNRQMRMQPUQQQSOPONORQOOQOSQPQRNNPPORLNRRMOQROQNOPRNOROMOSNOPQONNOPSQSMMSQNSRSQONLSONQPPQUQRSQOQORQSRSQLQMRRNPMOOQOOQOOQOPSNNTOPQLRQRPOOQNLQMOSRORPQPPONSRRPOQPQOOSNQRPNQRRROLMNOOQRUTOMOTRQRQPMOROONQROSPQPMRPPNOPRSONMQTQNNOOSOOSPLPLSTPQROOORNQPMQTPPQOQMRNONNOQORRQNMMPPRQPLPOPOOIRQPONRSRQPQTRQPNSOLKPPNPOMROQQQQPORQPQNTQPTNRNNQOOQNQPPPOQPOOQPQQOPOLOQRORSLRSMNQSOLNOLNMOOPTQNRNORRRRPMQPJPPPQQRMSOMSNOORROSQUPLNQONQPMOROLPRPMURQPPRQONRMQSQNPOPQPQNMPORUROQROPMOORNSONQSQPQNOSPSOMSLQONQORPNOSOQQSPMPPMNPNNPNQNPQNNMRQQRQPQRNQORPNKQNPNMQUTQPOQOSMOPNSONMMPNQRQOSRQOPONMNPPPUQJOQRQPQOPOLQPNRTNONSOOQOMRSQPTMPSSQSRSQMSRPMQTNPPQNMONOOPONRPPQQNLMTNRRRSSQPQQONNNNRQQLRQPQRNPRQMPOPKOKJPUQONOOONNMNKSQLLPQOSNQPNOSRSPNOOPOQRMQQTRMPQPONSPNONSOTPMLMOMQLOOPPOSPOLNRPQPOPPNRMOQOPUOQOPORPRPPNNQOPNPPQRRNQMPOOOPSPQPQTTMRSOQQNTNPOSLQSNMOPQQRPOOPOSRQQQPOSPPSOOQRRMPQRPQOPONSNQTPSMQQQTQQRPOMMQPORQROQSQQSLSNPNPSPQPPNNPSQNQPOPPQPOPRNPOOQQMQNPORRPPQSNQJRQNQPPRSQSQRJOQMMPTNSOQRTQNPRRRRPSQPRNSNPOPTPQOQTRPLRQOTPOQORPQONORNOOMOTOLOQNMQSSRQPQTQRRSNNRRKLNQTPORSOOQPOKQNOSPQOPQOOPSQNOOONSPRNQOTQOPQOMQQUSNNOQQMPOPRNMPQRMNNPPRRQNQPPPQPOOQPRMQMONPRSOPRQOQNNMNOSNONPRQMQPLOPPUQOPMOOQPUQPMQPOQRRNQOQONRPROOUQSLPMQPQSPQQNTNNRQPPORNQPPQSQSTNOPQPOQOOQROROPSKJMPNQPNQNNQPQNNOMONPQORPNORQTOOONQPNRPOUQPRRRPRNNONQPQQMJSRQLMSQRPQQPQPOQMOPOLTRMNTNNLQRQRPNLNNOONPOUNOQPSOPQQMOPOPOQOMPQOPQPORMPNQNRNPQSWQMQPRQORPOMORPRNPOOSQWTPMPPMPQMOMOOQONOLOPPPNMRRORQRQPRNRMNPSRNMPNTPOOPOSSRUROOQONQTOQQIQROQRQNQRQMQRQLMNPVMMPPRNPQPPPSONOPSPTOOSQOOPRLPOOOOQQULTPNSRNOPORPSRRNQRQSPQOOTOSSSUPNQOSTNONNONPOOPQQSMPQOPONQLMORPRRMMPRPNNOSRRRPORMVNQRRNOMOONRPOPOOQNPOSOONSQQQPROOPTTMQNMLQPQNQPQORQMQQRNSOOPPRNNNTPRQQOPQOQPSROPONORRQPPRTOROKPLNQOPOLMQPMPMQROOQPPPRNNNRPUPQMMOORMOUONOPQSTQONPMPPNNNNPMNNPROQPPSSQRSQMNOQPPPQRONOOQORPRPNNQPTQNOLOSRNPQMNNRQNOORRPLNMSOMQPRNOSSSQQQNONPRQNOMLLRPSRPQSPPORMMOMSPPQQTTOPOOQPLNNONKSTNMMPQPNQQLRSRTQNNPNUSOURONQRQORNKORMRPMQRNRONNROOQQMSRQPPNPORQPRONLROPQNPQPNRSOPPQNOMNQPTMOPNRONRORTNOOLNQRPMQNRRNLMRTQNRKOPSQLOPTRNQSRLRMRNROOSTROSQQQQSNOTPOMNTQPPROPOOMORQPSPNQMPNONQNSPQPRPUPOURTSOPPQSQSNPOQNONKNOPSOSROQOPPSMPMRRTNSMVLRKOVSRLMPPPPQQQQQRQPQPSQPPNNLQPQOQPRMTMPRNQROOPMNLOQPPPQQQPRQPOQTSORSOOSTMQRQNQOPNSTNQQPQRQMRPOLRRNSPPNLOQOROOQQPNOOPQOOTONPSUPPLONPPRPQMNROOOMSOROQMPRNNPOSPMROPMQQNPPQROSRONTNPTOPRSPRQROOPSROOQOOKPPPRRNQPQRSMSMOOPQSNNOOOMQPPKOPQQNPOSRPONMRMPONNNQNOOOMOQPLRQMROQROQJORPONPRLPSONTRQPOPPNSRPNOMNQQQQNPQPPPOPUPPNPONTSONSNNMPRQSMPOPOQPRPNQRQLRPPQPQPPPTQQQMOLRNOQSQRMSSPPPNQNORQMOSRQPSNROSRQQRQQPPMOOPNOQMONMNQJPNQPPSNMPNPSRQNPPOPPOPOPTKNPOSOQQQTQNTONPPMQPPORLQPTQPQPSNPRPOPRQPOPPQNOPRMPSQPNOQRMQPNPOQPPPOMNNMQRQQPMLOORSSKQKPNPRQSNMQQRSLKQORORQQPPPOUMRRNPPSPQROMQQLMMSRRMPOLLQOORPNQSQOQOPQORMNNPORTPOONOPVPPOOOOQQQONQQMPMPQNMQPONNTQRPRUQPRPQORPPQSOOOPLMPNTPOQTRQNPOORQPOSPOPNOPROMQRQLONPPPRQPPPORPOONSNOOQMQQORRQNSMQQNPJOMQSLNOPPPORRULOQPPMOOMPNQORNOORRRPTOOPQQPOOOPMONRRRQNUNNQMOKPOSUSOLSOPRMPOSONSSNPOOQQMONSPONOQOORSRLRPQOPOTOURMVQQQRNPNQQRNUOPOOSNNPURNPPPQRLPQQPPPMNQOPOMOOONMQPUNPOORQNQQQOPMQOSMMMMNLRMTQQQNPPQRJQNONORORPRROPOQQRRQOQQPQMPNONMQRSNRONOPRQRQSOQMMPOSOONOTOPNSPPQPRQPPQQOOQRPRMQNOLRMQNPQPTRRPTNSNLTQQQLQMQMOOSOQQROVONQLTQPLTRSOSONOOPNOKQNQOQOOOOORRPROMPMMOPQQROPQQNOQORSNRPPORMPNMPROSSKTOROOKRMNOPONOSNPSLNONPRPOROMMPPQNQNPOPPORONRQQPLRTQOPPPRPMOPLSMPOLOSPPPMQOKQRQQSQMRMRNQMONOONQOPQQSPOQOSUNSMNPNKNORQUQMNSQPNROMQPMOMOKSQNKQSNORQOPQNQOQSPOPRTPQKOQQPNQQROQNMSQRMPPMPRQORPPJPPQMRSMNPQNPNNQLRPVONOPRRTQLRNQQNMQPORPPRPQMOOROQRRPPPQQMOPPQRRTOPPPOROSPONSMNQSQOQQQLQOPPNPOOQQSPPQOONOPRRONPQQPONTMNRPQMQLQTQNOOOTOQRPMLPNKRNPOQPQQTPQPMONOMNOQNQPQOQONPNTOOOPNPQPTNSMQPPPPSMOLQLLPPNNMRKPNQPOQQOOOPQNPNPPSRNROONMOORQOQPNOQOQQRPLQSQOSPNPNPLRMQOOOPPRMNNMOPNSOQOKQQPTOLPROPQRLORSSRLRRSSPSLRNNOPQOQPRRNNLQSQNQOPOPQQPRQQMNOQLONQQOPQOPQOOQQOPMPPMNQRPNSPNORPSQQROQONQOPPQPUONOTOPPRPQPROQTNQQLQPLKPPOONRQQQLOPLPQRQOPKPPNTPOPNTJSMOROMROROPRPSMTPRSRRQONRJPMRQMPMRROOPQNROPLPPMQMQMSORSPNOSRUORNOOPQROTORMPPMOOTOTOOTPPPNROQPRNSLNNPTRNMPMPTPRONMRNPPPQOQPOMPMOPPQOPQOQRROPUQPNOQMNSPPMORPNPPLTQQMOLQQRPOPPNQRQMTPQPOPTNNTTSNTOQPPOQNSPROORQNMQRQQPONPSRSRSQNORQJNQONTQQPRRORRRONQQRPQOMPRPQQOOMKONPQNPKQNROTPQOORNRMPNOOTNQQTLOMSQPOSSPOOQNRPRQPOSQOLLOORMNPPRUOPOSQLOOPOOQQQQPROQMQLPQPORQQPNPRMORMQTUPQQQPTPLONQQPMMOTQLQNRQQORTRNPPQSPORPSPPNONRQPOOQSNOPPPRQQRPONRPMOMOIKPPQQPNOORQQPOOORPNTOPPSMRSRMNOTMNQNURPRMNQRPNNPLOPORRQOMSSPNNPPQPPTORNOOOOPSRRRPOPLMOOPTPQNQPNMPQPQONNQOORSPPORNRTRMMONMMQOPSNOQPTR