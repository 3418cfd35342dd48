P5
192 128
255
NNNNNNMNLOMNOPPOPPPQQRTSRSSSTUTSSQQSTRQRQQQQPOPPMONQOQNNPPPPQORUQSSSRSQQQPONNMJKMKKIHLKLOMQOQSUXXWXWVWUTQQQQORRRQPOMLJIJMKNQSQTUVSROLIIFFGHJLLNPQUVY\_^^ZWUPNLMOQMIEDGHU[VWY[`c[S[Xe_]\HGOIRTTSZPPPPONNNMNNMNNONPQOSQPRRSQSRRSRRTTTRSRTRPPPQPNONQOOPOONPPOQQPQSSSRRQRRSSQPPOMMNMMLLIJLKMMOPORTVUUXXWWVTRQPPOQPPONPNLLIGGIJMPSRWUTRRONJIIIHIKMMOOQSW[[]\[WSROKIKRUPKFDDFNROR\`][VTVT^gaWEINPPQSUZPPPPOONOOMNOPMNONPPPQOQRQRRQUTRRSRRQRRRQQORPOPMMQNOMOPONPNPQPRQRTTRSRSTQRQPPONOKMKNMMKMKMMPPSUVWWXVXWVSSQOONPPNNLMMJJHHHEHKPRSVWRSOOMLKKMLLNNOOOPTTY\^\XUTNIDDJPYULJKMHCCKPT\SHSWRNHQSILJJEGIJQTOOOOOPPNPNOMPQOPOPQOPQRSSSUSQRTPQSQSPSRQQOOPOOONNONOPLPNNQOQQPPQQSSSRTQSTQPPNOONOLMMKLLMMPORSUTXVVXXUVUTROPONNMNLKLIGHDEEIKMRTUTVQPPPNLLONPQPQPOPQVYY[[XTPGEBAIQXUQNNTOEAFJQVMFRVPLEKLNJLKFKIJJMOOOOPPRNQNOMOPNOORPQRQPQSSSQRQUTRUQSRRRPQRPOONPQMNNPNNOPOOOOOSSRRRSTSSTRRRROPOPNOMNNNNONONRRRUTXWZXWVTUTQPQNPNMMLKJIIEDDFFKKPRSTSSPNOOOOPQSQTSRRPSTTXXVWSOHB@DIMSQMLLWUNGBBEIJGEGEJAFKMEIFKNPGELPPPPPNPOPOOOPOPNONOPQPPRRQSRSQRTRQSQRSRRPQNOOONMNNMMONLOONPMROPQSTSTRSRRRRQPOROPNOPNONNPOPRRUTUVYZXWWVUTSQPNOMNMLMJJHHFDEEGJMORRPRQOQPOQRSVTTTTSRROPPRSSPLGDCHHILKHIKTVLJFFGNKE?DBD>=PJMJHMKQCCLOOOOSSPRPOOPPOPOPQPNQRPQSRQSQRPSRRRRRRPQQPMPNNMOLNMNNLNNNPOOPNQOQRQSRSSRSRQRRQPOOOOMOPMOPPTRRVWWYXXYXVVTSPPPNNLKMLKIHFDDDDGJLONONPPPRQSTTXWWXWUTSQPPMLPPOKFFIKJDAEIJMQQJGGGKLOKWYTYGEGGUQNNMROLURRRRQPQONPNQQNNNOPQOOPQQPRTRQRRQPQRQQROQROPMNMMLKMLLMNLONNMONONQQQRRTQSRRRQQPRQPQQOPQPNPQSPTVUXWYYXYYWUVTTPRPPNMNKMKJGGDEGGHLMLNOONPRUUUWYYYYWWTTQOKIKKNMJIJLNKC>CHKMQRLJHFKMMM\YW^TKIFUOLJTTWTYQQQQPQRNQPPOPPOOQOPOPNOPPPPQPPQQQRPROQQQPPONMMLMKLLMMLLNLLMONMQMPOUQSSRRSRRRSSPQPROQOQPPQSQTTUYWY\\[YXWSVSRPRPNOONLKJIHDDHHFIJJMMOOQQVYXXYWXXWXUUSPMNKLNNKJONQOFCBDGJOPLJKMKLKJ\YYZCFEKMMNGLNTY`QQQQPQQPQQRPPPNONPOPONPOQPOROOSOPRQRQORPOPNMNOLMNLKLKNKMLMMPONMOPQQPRSTSSPSRQRQQQROPRQPTTSSTUWXXZ[Z[YYYXTTTRRPQQMONLLJHGFFHIIJMKKOPRSUVYYYXYWWUWWVUPONQQOLNNRRNJHIGDHJMKGLPRNMQ]X`ZNGDHBGNIJKTX^RRRRSQRQPQOQPNPOONOPQONPNPPPOOPPPPPOQOPOONNNOLMLMMMLLJLKLLNLPMNNNQRQRRSSRTSRSRSQRPQPQRPPTRUSVWXZZZZ[ZYXWWUSRRQPQPQNNLLLHGHJJHKJKMOOSUV[YZZYXWTUWZXWUPPPQOKLPRSPMPQIEAAAGIGKTQQW[Y`ePHEOJKD@LQVWQRRRRQRQPROQOQOPPPPOPPPOPOPOOPOQNONQOMQOPNNNMLNJLKKLJKKKKKJKMMNMNOQPOSRQTRQSTTOROQPPNQRSRRSTUYVYX\Z[\[[[YWVUTTRSRQONOLLJKIIJKIKJKJOORSVZY[ZYWTUTV[\YXSSRONLLPTTVVURNC??AHLHIONTVd_heIMLOIH>?TYVWTSSSSRSRRQPRQQQOPPOPOONOPONOOMOONPNPOPNNOONNJLKLLMLJKJMLLLKLMLLMONMPORRQSRQQQRQORPOPPPPSPRRTUUVYXZZ[[[[[XXVUSSTTQRPPPMMLLJLLKKJKLKNOSTVZZZ\WVSQSUY[\YUSSRPMQOQVUXXXOFC@HNOSURSUWe`iiIL<;>CJM]_\^^QQQQSQSQSPRRQPQNPNPMONPNPOMONPMNNOPNNNMLMNMMMMKLIKLKKLJLKLLKKMMLOOPPQRSQSPRRQPQONNPQNQRQRSTTVVWWXYZZZ[ZXZXWTTSTQRPPOPMLMMJLIKKIIJNQTVYVZ[ZZSPNOTVXWYXVUTSQNMNORSSSNFCHMQTY\TUXYb`c`KC;A@BCFUYZZ]RRRROSRPQRQRPQQRQPPPPONNMMOOOONMMNNNMNNOMKLLKMKLLKKKJJJJLOKKJKNLLMOORQSOQQRPQPOOMOPNOPQQPRRUUUUYYYZYZ[YYVVVURRSSQOQOPOMLLLKLJIHGKKQSWZ\]^\WTNNNOQSUY[[YVSRPNJHFGFFHIJMQV^cb\_ZSNL]TZXJGB:?@UTSUSUUUURSTRRSRRRRQSRPPPPNONNMMMKMLMNNMMMMOOLMLJKKKKKKLKLKKMKLKLLKMNLNNOPPQRQQQQONOQMMPNMNNPQPQSTTVWXZZY\YZWYVSUSSSRQPROOQNNLKKHHHFGJLNTY^_a`^YTPNJLJOQV\][XRUPOKEC=<?AKPSRW^df^_\RIGSV[XDIF==DWURSQSSSSTSRSQSPSPQQOOQOQPMOMNMPKMLNNMMNMNNNNLNMMLKKKJKJKJLJLLNMJLKLMMMNOPOQQQOQNNNLKMMNMMONOPPQQTRVWYXZ[Z[YYVWVVRQQNQPRPNOOMJKKIHGHGJLOTY\cba`[VPMKHGLOW\`]YUURPKGB<;=CNVWVXXZ^aa[WNIPUQXKIBBIFQRSVRTTTTSTRQSQQRPQQQOQNNOMMNNOLKLLLMMLMLMNLMLMMLJMKKKIKKKLKKMLLMKNLMNNOOOOOROQOPMNNLKLLLNMNPOPQQSRUUVWVYXYXWVUUTRRQOORPPQQPNNLKGHGEGJKRVZ]abda\VOKHFDGMR\_\YSRPOMJD><?HS[[^XVUU^Z\[ULXRXYRRDHMJOSOQQQQQQSSRSQRQQQQMQPPQNNNLMMMKLKLLKKMMMLMLLMMLMMLLKJJKJKJKLKKJMMLLMNMOMQPPOPONMMLLLMLLLNLNOONPPSUWVWZWZYXXWWVSTQQPQRQQQSQQNMKIKGFHHHKSUX\aca\ZVPJHGFFLRY]]XUQROMLGFDIR\ddd]YTPXYQN]ZhcSQVSFLOIBIDGPQQQQTRRSSRRSRPRRPNONNOLLKKMMLLLLKJMLLJLMKMLMKLLLLLLJLKMLLLKNLKLMMNLPOPQOROOMLLJINJJJKLMNNPPPRUUTVVWYYWVUUUUTQSPSPPQORRONMNKKJGGGJKQTY\\]]\XTOKIGGHLRW[ZZVTSQONNLKJUcklf[WPOSVLLZZh`KKLRFHIECAEHRRRRRRSUSSRQRPQPPQPPNPOLLLJMMKILJKLKJLLJKNKLNMKLKKKKMLKMLMMKLLNMMNLNMQNPPQNMNLKKJJKJJJLMNNNPQSTUVWWWWWXVVVSSSTSQNQOOPQQONOKLJIJJJLMPRVYYZZWUQMIHGJJJQX[YVSROOPRSRROSajnh[URSRSLHW[VN>?DHFJPLGFNQQRRRRRRRSQSRQRQQPOMOOMLMLMKKLKILJKKLKKJLLLMNNLLKJMNOKKNKLMLLKMMMNNLOOOPQOOPNMNLJKIJKILLLNNPPPSSUUXXWVVWVTTSRSRRSQPQSQPPPOMNKKJJKIKNOQSTVVVSPMJIJIJKMOSVWVRNQRSTWXUUV^cf`[SUTOTPPX^YPHKKMPRSSHEMSYSSSSRRQSQPRRSPRPPPOPLNLKLLLJLJLKJJKMLLKNMLKLKLLLLKLKLKLMLMLLLMLNMNQNOPOOOONMKLKJILJJKKMNPNOPQTUVUWXXWUSSTQQRQSSRSOPOQQPNOOKNLJJKKLPQRROSLOMIIJKKLJJMQQQPNMNRUZ\Z_\^\YXSOPPLHFNLOOMRZV[V`c`ZMKQTXRRRRRTRSRSQTRQPQOOOLNLJLKJJKIIKJJIMKKKKLMMLMJMLLMMMMNLLLKMMNNKNOPMNOORQQPQMNLKIJIIJKIMKMMLMRRRTTVUVUUSRRSSSRQSUVQRTSPOOONPOONMLMJONPPNOLJKIHGFJJJHIIJKJKJJNTX\abdcb\USOMPMKGDLSVVNQUYVTXZ[^SRXUYTTTTSPSRQRRPPQOPONLONMLLJLLKJKKILLLKILKLLMMLMLLLLLJMNMLMMMMMLNMNNQRPPPPOPQNNLKJHJKIKJKLLNNNPPSVVWVTSTQTOOQPRRSTRSTRRQPQQQQRNNNLMLKMMMKKJGGFGHFGIHHHGEFFGGGMRX\bbedbXTRSONIDDGNQPSX\abWRFJ^^XXXZXSSSSSSQRQTSQQQPPQOLNMMMKKJJIKJJJLIMLJKMJMLNMKLKMLMKKLJLNNNMMONNOOONPPORPNONMLJIKJJHKMONNLLPQSSUUWWXUSTQONQRRTSSTUSTRRQTRQSROPNLLKJNILKHHGGGCFEFEFFDEFDEECJMPSX^]^__VQMMMNJAGKKPQS[[dbRKLH\YXUU[ZSSSSRRQSQRRQPPPPPPNMNLNKJHKLKJJILKIKKJJLMLLJLLKKNMLKMKLNKMNNNNOOPOPPOPNOPMMLMLKKJKKLMMMOOPQPTRVVWVUSTRPOONRRQRTTTSRRQRRSTRTSQNKMKJIJKIGEEGEEGFEHFEFGGFDCCFKLPTSPUVVRNGGILIDLKLLPRNIU]RSXV[UJELTXSSSSSQRRQQPRQRNOPONNMOMLJLLJLJLJIKJLKJKKMMLLLKKKLLLLJMNLOLNNNNPOPPQRRROQOOOLLLHKJKKLKONOPPQRSTTWWTUTRQQOOPPPRSTSTSSRRSTSRTTSQNLMKIKIHHFEGGFGHHEECEFGJIFC@CGJORPMKMOPJEFFKIGMJGJKLKGR]USSW]XHFHMRSSSSRPQRRQQRPPOPMPMMNMMMMLKKIJIIKJLKLKKJMLKLLLKMKLMKLLLLKMNNQQQPQQRQQRROOMNMLLJIIJHLMNNPNQPRTTUUWUWRSPOOONMPPQRQUSSSTTTTUUTTRQNNJKJHHJHIKJKKIKHFCFGJKJHD@CBGNPNLJKLMHFHFIGGLNLDNPPQ^a^ZPX^ZLNHGMSSSSQRQQRQQROOOQOOLNKNNMLLIKJJJJKIKKLKKLKKKLKLJLMLLLJMLMLONMOQNPPPRPRQRPLOOKKKIKLJLOLNPPOQQRRUWWUVTSROONNOOPPPQRRQQTTSUVXUUTPOOMMLKKLLKJJMNPPNLJHGJLLHHBBCFINLMJHIJNLLJFGGHKKDFPNKYV`YXTWUPLKJJKSSSSSSPQRRRPPQOPPOMNNOKLMLLKKKJLKKKILLLJLMKKLLLMLLKMLNLMONMMPPPRRRPSQRSPNMMKKKKJHLKNLNQPTRRSTTVVUTTPRQPNOLMNQOQQPRQTSVUVUWVTQPQMOMONNMLLMQQSRQRNJIGJIFHHGEGILJGDCFIQWYXPQUSNHEDJMKICGUSNHGFEHKHDOOOOQPQQQSRPPOPPOPOLNKMLMMLKLLKKJJLKKJMKKKLLKKLLMLKLMNOLOOPPORPORTQQSRPPONLKKJJJJILKMNPQSRUUTTWUTUUSQOOMNONMMNPOPQQSUVUXUVTSPNOQQRORQPOQQSUVVSPPMJIJIHHHIHFIIIEABFKV_fbXUXRMOOFGCINBLSMGBBAFKKEAQQQQQSQRQQPRRRPOOPQONMMMLMMLKKKKKJIJLJKJKJLMLNMLNOMKLNONMNPQPORRSSRSSRQOOMNMNKKKJJMMMNPPTQTTSUUVUVTPQQOONMMNNOOPPQQRSTVTTTSRPRQPQRRUQSRUSSTVUVUPPKLHIKIKLKGIJJG@@COW_eaVS[UJIMGQMMJKEFHPJBISRMFCSSSSQRUPRQPQRRQOPQOOQPNMLMMLLILKMKJLLMJLLLMMLNMMMOONMNNNNNNQPSSPSQSQQQPONOLMKIGIIKMMLMPQQRTTUUUWUTUUSPOONMONNNOPORSPTTUVTTURQRQQTUUUVUUTVSTTSUTSQPKKJGIKLIKLJIIEBIPZ`d^SSZXNMKJMQFFPPFMOIEHSSMIHTTTTRSRRQSRNRRPPPMOOMNNOMLOMLLLLLJLJLNLNLLMNLNLMOMMNNNLNONQOPQRTQRSRQQQPPNNLKJJKKKMLOOOPSRSTWTVUUTURSSRONPNONOPQQPRSTUUVSSTSQRRQSSTUVUVTVTTUTSRTRNPKMJKMJIJMMJHGIPUXac\TQUSEGNOHDHDX\OJ<?<DNQKJHSSSSRRRSPQQOSRPQPQPOPNMLMLLLMLMKKMKMKLMLMLNLMONONPNMMOONPRPNRSRRRTRSQRPOONKKKJJKIKMMMOPPQRSSTUTTVWSSSRQQSQNQOPOPQRRTUTWTRTRSRTSUTTTXWWVTUUSTTRRRSQPMMMNKKJKLKHHIOSWZaa[WVQNDDLJBDHGTXQO==@HMIKFESSSSSSQRQQUTOPPNPOOPOQNOOMNNNNMLMMLMMLMOLLMLPOPPLPPONOQPPPRQQRRSRSSPRQPPMLLNLJKKKLLMONORPQQSRVUUUUUTTSSSRSPQPPOQRPRPSRTSSSTUSSUTTSVWVYWWVUTRTQQPQSQRPNOOMJKNMILOTVX]][\WXXSA>DFFEFGORCGADJMGABCARRRRRRSSQRQQQPRSPOPQONNONMLOMLNMOMLNNLLNMONOPLONOOPPNOQPQPPRSTTSSRQRSQPNNMLKMLJJLKLLLOOPPRRRSSSUTUVTUUTSRQRPQPRORORNRRSRSTSUUVTTUUUWVXTVVTRSQNORSVWTROONLJKNOPPRVVX\\Y[YYWPGELLJHF@LUHDJFOJGACDDRRRRRRRRSRRRPPRRQPROOMNNNPNNNMMNNOMNPOMMLONPNOPOQPRQQQQSPRSSRRRRSTRQPQOONMMKKJKKIMKLMOOPQQQPSRRTTTVVUTUTSSSQRPQOPOOPPORQQRSUXVVWTUTVUVVSUTRPPOOQSWWTOOPMLJORTUVTSPSWYZ\ZXRLVWSODBNFMP^UNQ^\KEHKPSSSSSRQTSRRRQRRPQQRPPPOQMOOOQNNNOONNOPMNOOOPOOQPQONQRRRSSSSTRSUSTRQOQPPMJNLKMKIMLJKNNMNOPQPRSRTRVUUVVXTUTSRQQNPQQPMNNPNPQTTTUWVWUUUVVVUURTSOONNTSUVUQOQONLMRVVTPMKKPVXYUQROVWWMJITTOMc\PU__LHKMTTTTTRRTQRSSQPPOOQPPPPPQOOOPPPOOPOONNONNOONPPQNQRQRRTRQRSSSSSTRSRRTRRPPNNNNLLKKKJKKMNNMPPOQQQRUSRRWUUVTVTTSSRNNNMNPMLNPONPRTTSVVTVSUUVUTTTRQRPMOOQSUQOMPNPMMOUTSMHFMPVURQQTYW\`VVTPT]W`^TT]\FAAENTTTTSQTQTOPRPRQPQQQOPQQQQOOPQPQNOPPNNQPOONQPQPRRQRTRSRTSURSTTSTUTURRPOQMOLLLLKLKMKMMMONPPTPQPQSRRVTUWWTUWSRRQONLLKJLMNPRORSTTTUTSUTUWTVTRRPPONJKNNPPNPSQPQRQSXTOLMNOQOKJPT]\^\X[ZRV[ZVZWV[[C@CCISSSSTTQRSSRSPPOPQRQRQPQQNPPPORQOPQOPPONQPPQPPQSQQSRRRSSSSRTSTVSPRTRPOOOLMMKKJLJKLLMNONNOPRPQTQPSSTSTUVWUVTSOONNNKKJNOOOQRSSSVUTTTSTWVUUSRQPONKIIIINOPORRTVTTVYXXTTSPNHDGNRW^WOQVQ_dTTYV[aXULLMJMVVVVQSTRRRRPRSPRROOQOOQQQOQPRQRPPQOQRPPQQPSQRRQRSRSRSSSSTUSTTSTUSSPQPONOLMLKLLKLLLMNNOOQQPRRRRPTRSSUUXSUTRQPNMMJKLMMNOQPRPQRSQSRRTUXXVTTOQQOKKIGFILMOPRRTUVVXXWZZWWRLHGMOSY[RMRQT`cVURQX_XTOMKLLTTTTRSRSSSRRQQPPPPRPROOQPRPSPSQQRQQQRQPQQPSQPQQROSSPQSRSSTVRSTTSSTQQQONOMNJJJLMKKNNPNQOSQSQQTSRSTQTTSUTTPQOPQLJKKLMMQQPUQSSSSRRSSRQVVWTRPOOMNKJGIGJLNNPPQUUWVTV[[WTTMJOPRUWPIFN[]VWTLRYba^UQLJKKTTTTUTTSRRRRRRRSPPRPRQPRRQQQPRQSQRRTPRRRRQOQRSRPRRTSSSTTUTTSTTSSQRROOPNMMLKLKKLJNMNOPPORPRTTTQSTRSSTSSSQPPNMMLKIKLNPQTUTTTQQQPNPOPRTUUURQOPNNMLJJHIMMPOQRSVUSORXXTQPKKNRSSUOOHNTX[]YSYUc\YWSOHILRRRRUVSTSTRPPQPPPRPPQQQQPQQQPQRTRTTQSRRRPQPPSSQSQRSTSQRRSRUSTSTVTSRQONPMLLMKKLKMMNOQRQQSRTSSTSSRVSRQSSQQRPONMLJLMOOQRTVUWURRPOLMMNORTUSSQQRRQPPLONMOPNRRVWUQONNQRMLNLQVXXPQLKTQOLHDJOMRb[XZWRNNYUUUUSRSQRRRSQSQPPQRQQQRPSTQRQSSPQTTRSTTRSSRQPQQRRSTQRRTRUSSTTSSRQQPPPOOMMLLLLKKLNNOQPRSRURTRUTTRSPSRRRRPOMNNNKKKKNPRSUWWVVSQONKKKLNQTTSRSSSTTURSRRQOOPRTXXTKIGKNKHIJOVVZYQKFOTSIFFEMHIU^]^\YWTYaRRRRSUTSSSRPQRRRQPQROQQRQRTPSTSSTRTQTRQTSRRQRRPPQRSRSRRSSRUSSRRSSQQPOONNLKKKIMMLNOPPSRSUSVUTSUSTSSQQPPNMPMPNLLMMLNPSVXXWUURNNKLIIJJPRSRSSUVWUTWVTTSSRRSVXWRIEFJJGEFGHLPWYUOMMMKAFTQ[[V[\\[[VV`afTTTTSQSSRQQPTQPPQPPOQQPQSRRRRRTTRTSRTTSRTSRPQQPQQQRRRSSTTSUSSSSSQRSPPNLMLJKKJLMLMMQRRRRSTUTUTTSSRRRRONOOMMLMPNNQNQTTVYXYUQRPNKHHLJMOQQRRTSVVWUVUTUWTVTSTVURIDIJIEEFGFJQYYTNHDGIGKTX^]]]\W[[RWdeaRRRRUSSRRRPRRPQNPPSPPRQQPRSSSSTUTTTVTVSRRRRSQRRSQSTSQRRTSTSSTSRTRPQQQPNMLLKLKLLMMPOPPTRWSUWTSUSRSSNPPNLMMLMLMNOQPSTVXWYXVVQPLIIHHKMQQRQSQRVVXXXVVWY\\XWUTTPKGHKIEEJLQQV_`ZSCA@JOLONMJSQGHVUSQXZUSSSSRRRSQRRQQQPRQPPQSPRRSRTSTSUTUVTSSQUTQRRRQSRSSSQPSRSSURSUTRTPRQRQONNNMLKKKJJLNOPRSSTSUTTVTRSOQPPOMLNLKLLNOORRRSUXVYXWVTQPMKIKILOORTSQQSSVXWWVW[\`^\XSSQPLHIIGCFJQWTV\]WRIB=IEIHLPPQPEJW[ZXVVSSSSSRTSQQQPRPOQRPPPRQQPSRQTSSUTWUUUUTWUTPSQRPSRSQRSPRRRRSUSVSTSTSQPPQPONMNJKJKMLLMORPQRTTTSTRRRRRNPOMLKKKKMNPPRSUTUWWVXVTSQOONLMMNORRTRRTRUUUWWZ[\^_`]XSRQPNKLKJGFIRXUW[[VWWVGJBDQHQNLEOOW]^bYUSSSSSSQRSRRSRQQQOQRQQPQQRQRPSUSUSSVWTUSUSTTRQPQPQRRSTTTVTUUVSUUTRTSSQPNNLLMKLKKILKNNRQRSVTTSSRRQPPNMMMLMJLNNOQRSTSUVWWXWVTURPPOMOQPRUVUTURSUUUXXY]^_``[XSPQQMOMONMLLRWWUVUVVSVOMHATLUTJGTPTXY\XSPRRRRRSRRPTQPQRPPPRRQSSTQSRUTUSVUVVUUTVTWRTSRTSSRQNSSTSTUUTVUTTTSRRQQPONNLMLMKKKJMNMOPQSSTRSRQSQQONOLMKLIJMMMQRUTUVVWXXWWTSTPROORQTTVWUWUUTSTUXZ[\__\ZXSQPSTRPMQTVUSTQSSUXZRIKPQLMJA=CPGTVIICGMPLRRRRSPSSOQSQQNPPQQOPQRQRSTSTTSTVUUVTVSUTSSRQQSTRTRTRSRTTTVSUTUTRQSRORONNMLKLKJLKMOOOOQRSSRSRPPOPOONKLLLLMLMOQQTWTTUUXVVVTRRQPRQRTRWXWYXXWSRRUVY]_]][VTONQSUSTQTUZ[YSRQVUXZRDHKQRPFC=BQJUQLKBDKLJQQQQRRPQPQPQSOORPPPRQQRSSSSSTUTTUTSUTTTTRTTQRTRPTSSTSUTTUVTUTUSSRQQSPMNNMLKLMLLKNLMNPORRRTPQPPPOMMLMLLKMLNQPPSTTVWVTXUTVTSRRRTRSUWX[YZYXUVVQTW[___]ZXTRQRUSQRTVY[\ZVVWZ]\ZRFDGLQRLI?EMGRONPADCFFTTTTSRRRRQOOOQQOOPOQRPSTSRRTTTVUUVTTVVUTUSSSRRTSTSRTUTTUTTUTUVUSRSPPPONMMMLLJLLKLNPOPQPRQQQPROOOLNMMMLKLLNNQPRSQTUTTTVUURQPRSRSTUVWWXZYVWUSRTUZ_``^]XTTTWVRPRTUWWXWYWWZ[^YVIKKNRRQSCEEBMKROHDCAGQQQQPRPRPQRQQQRPPQPOQPRRTRSTTTTTTUUUUVTSSSTQTSTUQSTSUUUUTTVTTTUUSQRPPPOLMMKMKLJLMMMNPPQRRTSQQPMMMMLMMLMMLOOPQRSUTSUUVVTSRQQPTQRSTVWXYWWXUSSRUWX]aa__ZXZZYVUSRUWTRPSWXSUTUY_TTVXPLa`A@A>PUPJDBBCAQQQQRQQQOPROQQQRORPQRQQRQSRUUTTTTVUUWTTSUSSSTSURQSTUUTTTVTUUTTRRRSQQOPNNNMKILKLLMMOOPQRRQPOOOONOLLMOKMNLNONQQPQSSTUSVTUSSSRQPQUSTUWVVVWVTTSSRTX^``\][Z\[[YWTTUVRNNRUWRRRW[bXSUNLR_X?:A>RZOIFHDB=SSSSQQQRQROPQPRQOQQQQSRTRQRTUTTUUTTUTSWTUTSSRSRSTSSTUQSVTRUTTQTTRSRPPNONMNKLLMLNLLMPNRQQROQOOOOOKLMPMMMNNONQOQSPQSTUVTRRROSQQSRRURWUVUTVQRQTTTWZ^^^Z\[\[Z\XRSTTSNQTWVOPY__`VRROINgb?>GHUWWUOPEGDQQQQQRPQQQPOROPPQQOPOPRTSSSUTTUTVUTSSVUSTQQSRURTSRSTSTRUUVSUTTTRROQPOPNMNMMMMLKMMOOPPQRQPPQPPNNNONNNNMONMNNOQQQPPPSRTRTTURSQPPPTTTSUUSUSURPRQRVXY\ZXWWXXXUTSPSRTNQWVVOMWZZ^VOIJMRb\?CGKXVWVQNJHHOOOOPRQRPQRQQQPPQPQQQQOQRSRSSUSTTSTUTTUTQSTTSQSQRSSRTTSRUTRTTTSRRSQPOOOONMNKMLNNLNNQQQRQPRQPNOPONNMOPNNOOPOPPPOQRRRRRRQRRPRQQSRTTTTSTSSRTROQPRQTVVVTSSSTVTRQRRRQMQPSRPORSSTRPNOOQRRNMOOQQRTPQMMNTTTTRQTPRPPOPPQORPPORRPRTRRTRSSSRTTSSTRRRSSSQRRQRTPSRQTTRSTTSRSSQQPPMNPNMMMMLMMMMONOQQQPQRQPOPONQOONNPPNPOPOOPQORORQRRRQQQPRPRPRRQPQRPQSQQPPRQPTSRTRPPQTRPSORQQOPOQROPQPQPPPPPROQOPPOPOOPOOPQPQOQQQQOPQROSQQQSPQPQPPPSSRRRSSRRTSUTTRSSRTTTRRRRQRSSSPSSTSQTSTSRRSPRSOPPMNNNONMMOOMNNPOPRQQPQPQOOOPNPONPRPPPPQONPQRRPOSPROPPPRPRQQQQQRPQPRRPPPROPRPQSPSOPPOPPQPQQPNOPPOQPROOQPPRRQPOPOOPPOPOPROROPRRRRPQQPQPQPQQPQOQPRPQRPOPTRQRRSTRTRRSQTRRSPRQQRPRRRQQQSSSTSRRRPRNOPOOOPNOONNONLMNOOOPQQOPPRPPNOPOONPNOOPNPOQPOPOOPPRQPOQPORPOQOQQQSOPRROPOQPPOQOOQPQSQQQPQPOQPPNPPPRORPRPPROQQQOPOOQOOQQOQQQPQQPPPPPQPQPPPPQSQQQQORNQQRQSQQRTSSSSRRUSSRRQQQRQQOQRSSRRSRTRRQPPQQTPPPOOOPPPMOOOMPOPOPQPQRPPOQQOOOONNPOPQROQPNPPOPPQOQQPPRPOPQORPQOQPOQQOOQNPPOPPQQQPQPQQORPQPPQPPNPPPMQQPOQOQOQNPQPPOORRPPOOOQPPPQQQQPRQQOQQPQPQRRQQQPRQSRQQSQSSSSSRQSQQQQQQQPQQPQQRTRQQQROSQRRSRQQOSPQOONNQONOOOPOQOPQQPNQPQQPOQONNOQPPPPQPQOOOOPOQPPQPPOQQONPPPPQQQOQPOQPOOPONQPROQOQOPSPRPPPRONPQPPOOOOSPPONOORPOPNQPPONNOPQRORRRRPOPQPQOQPQOORQROPORQSPQQQSRRRPPRRRRQPPQQRQOQQSQPRRQPORRSRQPQQRPPNONQOPNPOMPOOQONPQRPPPOOQROQQROOQONPOPPNQQOOQPPOQPQQPQNQPOPQPOPONQOROPPPONRQOPQPOPQROOPQQORPPROQNOPPQPPPPPOOPQQPQPPOQQQRPPOQQQQQPQQPQQNPSPOOPPQOSPQQPQPRRRPPRPQPQQPQRPQRSQQPPPQRQQRQQOQPQPQOQPPOPPPOPNOPPPRPMQPQPPRQPOOQRQPRPOPPQQPPQQPQPPQONPOPOPQPPPPQONPPOPOQPPOQQPOQOQPPPOPQOOPPPNPQONPQOQRPQONMPPQSQPOPQPPPQPQOQQPQNOQPRRRRQQOPOOOPPRORPOPQOORQPORPOSPQQQRPQPQPQQQQQQQPQQRQPOPQPQOPPOOPPOPQPQQPOQOOOPRPOOOPPOPPPNPPPQPOPOQPQPRPPRRPQNPRPQQOPPOQPQPQORPRQPPQNPPOOPRPOPPNPRONPQRPPPPRQPOOPPOPOPPQQOPOQOPROQQQPPPQRPOORQPOQQQQQOQPQPRQPORPPPRQQOROPRQPPOPRQQQRRQQQORQPQPPQOQPSSQPQQQQQOQQPPOPPQQQQPQNPPPPPNOQPPPOQPOQQPQPQONOPOQPOPOQPOPOOOPQSOQROPOPQOQOPPPORMNOPPPQQOORPOOQPPPPPQQQPOOPOOPQQQNOPPNOQOMPQOPPQPQOPQOQQOQNPPPPPQQQPPPPQPPQRPOQPQQORRRQQNQPQQPOPQQQOROQOOPQPPPQQPOPQQOPQROOPQPQQOORQOPPPOMPQQOPOOROPPOPPPRPRNPPPNNOQPPOONPPRRPOPQORPOOOOPPNROOQQOPQPMOPQMQOQPQOQPOQOPPNPOMPOPOPQNPPOROQPOPQNOPQPPOPOPQQRQQOPOOOOQPQQPORROOOQPQPOQPPPSQPPPPQOPPPPPQPRQPOPROPOQPROPPQPNMOQPOPPPQRPPPQOQPQPPOPPPQRNNQRPPORRPPPPOPOOQPPPONNPNPPPOQPNQONOOQPOPPQPPRSOPOROOOPORNQOQQPOOQOOOPPQOPPPQPPQQQPPPPOQOPPSOOPOPQQQPPQQPPOPRRRRXZUJ?>BBDAGYTQSKIQZf]V[OPNLRVOZYRXS\YRWECHL[[XUOVOHQJLIBHELDEJBLNTX<>B>LME;BKNDFGIHBECGc`\^SPLQKL=;PP[^MT\aadYO4>?HPL>=KSU`OFHQMSUS\aQT:A;6PSJJ@?PV^UYW]]jeRW[UR\_fYUll]SUSLNTLKCLTQW`T[^W^ULLLLSZUJGFDAIA@ZVXVOUQQdXZURNHOVPLUPUYOZ^XXLLLNYWU\UNKNSPHCDDIE@<ADKMXU>GCIPTA;HKDEDEPKCFEGf\_`TKUIBE?@TS][KPYcd`WS888GJH=EMO^[NBJKKRRM_YUN@B48MLLNHFJPUX_[aZhiPS^ROR\fVYliXV[UKHLNBGVTOLZUSVYYY]]]]Z_aJFKNMJNEdd_cZbVVaVTQQPLGPHTSNSYXUZV[MMZZ]]QVVPPFHBCKNFHG=BDBHIUQCG6<JPON=>BFKHKCGLLLdee_URXWFCC=CGTQY_]`[ae^FB=@:ECBKIIOUPJHLN[TURPQG>CFIKCJGAKNQNSXcjj_QTULZ_fcfah`KRXXFADIKSDGEKILRNY^abbbbcbZGOVNRGLM]c_`WbRV_ZZULPNGJCLVTJNZNUZ\QMRMVZLUXWSGLFJMLNMP=>@ETUV^JH<ANKTXHCIHFLHB@ILW`baaRSLNIEFDNJXQ[[b_^]gaA;9D==IIJIMOUOLBKOSUNUTYGEEGDIDGA>RLOUZVdcicSQUR`j`cfejgVMYVFDGFJUFLHMFLWQT^[PPPPRX]_`icGF>CWXPQV`TWIJPOUS]`QJXYDA;AMNRRHE@?XTRLGHTW?@BDLXNRGG??Xcb[KOOUON\g]YPWa\^SSVVWA>>DNMDET_QTTLRKONKM[`h`CEGFAAILTOYXTWYU[]OUd\\^CDOTRQVKGNU\]WYX\X^[ZXUJJSLL`\\_QPPQHBEHX^UMSV\Z[[JSTJJJJRZ\`_ecIIIFUXMRV]STEGR]`UZbQHW^MB;?PTLNI?=D\ZNRHIYV66>HTQQO=>>B_aXWMKUPLQ\b_\YSaX__TRQQA?:@KUMN]`W[RPMJSPHM`a\`HGNMC>DHVVZ][XXS]^TTZ`c[<EOPTWZSLRTX[Y_Z[_ZXVXQHLJKL\WUUNFOVOEMN^\WS]ZQR`YKLLLLLLMUV\X_\GGOENJQVPPUVKIY`jkedQHVYMNG@PTKTLHTY[WYX[Z]Y679GEGHG9>FQb_WPFFSO\]Z\QW[ZSWSMZVTR@B;BSS[\`_TYTPPLVQQS]`SORD@H>98<Y[]PKKQPMURV^]TNGDFJIV_]LETXg`c^U[NTPNKRRTRVd_Z^XPSSGAJJTRVR[]QUcbOTUVVVVRRJZU[ZMIHAG@OTILXYPS]^ej`bPPYVMHGFUWIMCHWNMTVU\W`[63>@IDIE;9KJUXUWKEPRW]XZOPOX[VNM`_ZZBD?ISSTY]^[YUVMMVUTZY]ZKHF@H;=DGU]]YVWIGRUPX\\VNNHFIOU_UFDQQ^Z]\UUKTTVNVX[ZZaW^aYPLLD<IFOOTQZXVR]aLRWaaaajaYRMSKA9>B/+3>W^^edbe`TTLTZcXXUSPUKH5>WVb_MDJH^ULJ55DEIIPSJDLI[[^_B9@FPJKHQQLOYZXVNKSWVVWYUTGJ]dXMW[XfpijngjkaPUQRSSVTRPKSXXHECDQOCEWUNMU\PRRJLKRKOMVR[TQLVSR\b_ZYSVNKNSORMBPS^a[WPNRYYQWSeeeeeib^RKVN=<DA.,7;U]^ggd]\QSGP_]XURPLLHE?:QW\cFIHE]YKO<?HKLRJPMCGPV^f[@<C@OGB@KXUX]e]\RTQ\a[U^PRCF\[URYZ^^flfmhgjePUPHQOXQKNSJUPONIDMNLHVQMUY[YTFJIPQLOLSNZYMHU\\YZ\[[SMFPJKRTIBINZ^e\VXMXZT[Zb````Z_WFDKH>>CF67=?Rac``hlg^UPXY\IONMIHLH=EbfU\YQOQ]PGGGC8?YPG@JJJKVRXQMG9<PSTHWVWadg[WY\]Y]]W[QLFKKMRLY[U^add^ZU]eQTGLKCNOIJUUZRST@GLGMRSUKHORUSOMY^WRLOOP__ZRYZY\S]c\^UDFJGLGKQBBPT`YVTJNUWOJRXXXX]VSDAKF9?EL7>5<SZ``fmmiX^OUYSLUTNIIHIAC\`]QOWWTZPEBGE=ATYHELJJR\ZWRROBINOUW_[bca_ZOWZV\dZSPSVGEONHJKMSY_`\`ZR]`RMPJNMQLPSXYRTYVFEHN\]TL?=FNNJFHMQORJQQU]`OVXXV`V\g]XWFJLKJMSNDFPUU^TUDGMVPRZ[[[[[^XNHBIPOOWUUGG[XVQTURRWZTUVVLSQMQVSRNLQU\TPPQKKGBDFCIRSNLVNHHEOTVNGLKKPULKY\\XX[RJFGOQ^U[WQVHFKHINUOKFTIMEC;DETOVZ]bYXTVRRJPYSJPXX\d\P=1ABFA@C?;D?FHC<MMCPa\edXYSU^[NOFMXPLSU_PTYeODIGBHNR]\\\\^V\ID>FRQWX]ZLNY]WTMOHRYbQRX]OGUTNRPVXOTTY`RJRRDDJCKOPMUTSVMHHDUZ\YMMAEMUSRWTRWQZQJDLLMUW\ZOFEBFFJSQXKCII=HB=BCSQTOW[a]JMSPKQTVVTQPX]SK>:B@NJ:=@=BAFM>CGLFHX[]\TSEO\[[ZSQWQNUU]USXYIDJ@DDSUWUUUURKSKDCIWWXVSRVVPJNSJADJ]_b[MOOQMHLHEMGFPSZUC<OF>D@?[VIJTRLNLEEHYaa\VPJMNRVTLLFISX\TROLFJNOVB=GJPS][LINPED=E>8AH_baVb^PSFOLPVOMU_`TYZ\WN89>JME?AHCD?GA?KJSRX\^aXZPKG[QW\\QOKWZWUUUQM>@CJUNQT_NNNNVTJ?AFBPVSRQQNMHHWRG=MMdd\TJGPIIFUKEJHOPUZP<<IIEBAFZRDKKUROCCIF^c\UWWIOEIKVMTFFRS[XSRKJDENS@DPNMMYOJKWPFBA?86HDcaa]\]QWKMMGRTYSbYTZgbTN31=@DLC@CAF@CECLJLY]]XU\YOFLVNPOYWSIUURIXUKICKEMXXKPZBBBBQ`XOYKCDNHQKNSQPJRXXPMN_Y\STSONLERQVXRTC=PKBGDLDONK_aWZMPU]QT`[]\QUQHISMQQNFC7=DFIUXVJLGFNWRLRWKNNOJLJCGE<?87CANW[X]\^`UYMLSVVQQQNL^]RMC@EHAJZYZWWLB@JQ__b]OQS\HEKKTXKSYSX\KNKDQZOZje\]d_XT_FFFFLa^[ZHGMJFQRNRVQILW`_RZV`ZM^[RPJGRYPZSR<HTNGCEGKING]_]VTLXV[R\\YZ[WSPSMPOUNEC9=LPOJTUVOQMY\PPVSHHMMEB=@GH;89>>=RRccb[\\STRWXUPRVVNS]\ME@>DIMJWWV_]ZB@HR_^deOL[[DHQLWSLKPWYYGIHITQQ^ih^`jdVTfLLLLVWMEHIHLE@ADAIOVMNIRUV_YXZZ^RT\MGNUJQXUKLLIGF@>CEECW[\Ua[TN\VPT_aW[\_YXRUFEIEKOWRSYW\h^PTKLTYe]FIVRPPLIOEDCA?<IRN[bcbRXJJGMTO\XMRUQ`\SJ<<5;SWNSOXTOKMA?MR_]Y_VRKHGDKGGNSZ]XEHJIX`TXb_Z]ibf\YPPPPPPSQPJIKOAJCBJFSPHILNXZVTY[UWTXNLNUQPPTLNGKEJGHPJHK]aUUVVULNPRYadZW`[[\SNDBFDHL[ZWY`djgXTMS_`cWPKTTMPVKADDKC>?=TQ]fc[POGNNEPU\_ONWPY^VP<8:ATPNQJLYVJF=@LU[[SWQLGAEEINJLNWYNDDLNVYSR[aTV`^_aa^^^^\WT\UY[TVCHDCB8FMQQQPLPTMSPFLO[^_]ibXMUAGN\]RYUee_\YZ`WD@AB9AIR`cYLVUVPPOPOQSFMTUSRYWbhPMIHSKXbSTJHVUXR=BNNHHSTX]ZaWYNMNUOK[]\bOJECGPQSSOMLPIPUGMNLMPLPKU[SKPHGJJXUNR^WGG?D\VOTDFD@Z[TMY[T[bZZZZ_YUXQ\X\YMH@F@7CIYTYZPSNKMTOHOS_`hiaaYRFDV[__eZgeZ\R\[XC9@D7<NQ`XOJSUXRPVVPNXNPJOLTU[`aVQLGOPW\LLHIYU`X<EIFGSOU\\ZZZUGKLQWRT\[ePOJFDGHKLRIKHHWXLRQNNJOSNZ[^VVBEOKZYLXd[LMCDW\UYC:59QUXPPRZakTTTTYORIJaZJIKPHC?@RQOR]Z`_QNGLMQKGXY__\\UUPSUTWYjnkhldTQX`KBHPB;JMYOTSbbYQTQ[VCMOTJSZXba\Va\aSWQRPVOKGNLOTFMLKXYHHYZMMPQIITU]^QO]ZUM@EJDDAEGQMLIW[VZWMHESPXWYZVLCDRNXYNVNSWPNR]aabKA>;RTWS\a_\lTTTTVSYHI_[FMNTFHA?SPSL]aa`UHMEJNISY\ab[\TMVRQNZahaacjcUVWWNMGN?8ELVSRQV]WRSP[ZDNZUIMWYef^WcZbXQNRMQOLOPGQULGAAUPMDV`SIQZSJSVUXWXdZQNEIKACHFFOLDDUZWNXTFCRKUX^WQG@JKNRXTRSSWZJNV\e`IC>@YYQR`faXdBBBBHMND>ERP[ME=9AK\gb^USZbXLWRTWRVTS_YW]NTVVXSLJVLPObdQR[U?=AAACFGRXbXBM??LXb\YUUQW`]UUTSUa[\aUQYSabb_KBMK;;??B@EEMHKNXSMPNIVQ[UUMCJILLPDLZSLP]XHPRJNH<:9=IKURTTPFSW\Z[XLSXZRYKROQNBFN@78@OVTNOGGGGCKFCDJRWTLK;4BC\efdSQW^XPX\VM[WRWWYSRNO^XXNNIMJPPc^QMSU<;F@A>CHVQXTHD=@VYZ[VYSRX`ZROHNS[^ZaUSYS\]USDAMIB98???EKPIENYNHQPJSS\XQTLIIJJODEUXPQYZKNRJJJ?98COLXWSZML]daYXVPJSUYSQLBFFFFNA82@LORGJJJJJPHHQORIKIYVCACBU^deihc\TSX_RHWR]`]^WZQTTP]WHN\VOTYYZ[^TAF=5;FIMUNRPFFLM[bgaY[YYWSPTQNXZ\ea[SNKKbeNPJIOOEI=E558@SPCHGLQSUP[]^YdaMHJTBDA:ACCCU_LIYZSN6:9;PTLEUUPJ^a\_TLHEKI[\[QOICHNQMKHAOSEJ_LLLLOHNYKFJHJSQAB?AVXb\_gZTSS_YNMUW_^X\WYKQOP[WMTa`QQQWU]cbDC79=GGDEHYUHQTUWYb^T]QO[TIRMRZ[c^_^VMRU\dOLIKJOGB>A6=<DPJIFEKVURSQY`]]XMHSSNJ=CFMEG^\PFOQXK4569QWMISVMG[Z[[RINKEL\\OVRWDCIOHHKFQLJJ\1111;KKRNC>TOWRMISSTUOLOLKKH@MJGCJMSSDSZWLGIFGEQWVMT[WWV]_bTQPG@?FG?<SOGORTJSSQWa^WMI<ENRKLMJAGWT\[YRMJCFCLFEIOSVPKJSJJMTSUW_LQec\[POJW]XPPNMQXSVRGADJP;A;4CGBCOMJM^^]\ZRZS\b\_TXadNUYV[X[QOVJEZ33338GECE;CQORONFQNLPNKIIMH?9HII@GEVRLMXXPJBA@IWVVMRQTQR[Y[]TWPKDC>:@PTPMTPFPRQ^^\XEC@GQYLLKND=L\YTKSRJGCLNFDPPXVKFLOICMMFOU`XMdd\WX\PQ\SURLLUYMIOQEHJMC??=G>>DKCOPX\]YWOXU[^]bPQa`X_[Ybf`ZMVKF]HHHHH42<HFL^dWNJPEHMPOHCI9<:><IIBCCDBCCOMQJVTSQ][\XIIUWNWZ`_SWVKDB?JKQU\ZQTONBA]^]\NOKLORTMRUQJJLIHGLS[ZQVTUQMV[VMND?=<F>EAQW[W]TSQV_PKWX]_QKMK^VLLEGJM9:JBG@HSIDDPbg`h]Wd\_dd`abbcandeZaa[JLSRSCCCCH>7>HMQ`i[OTUKDHKJQDD>D@@A?@IABDF@KOHNESROW^S]^MDJQKVXURYaYGAH?EMXXZWRTRR<BZW[RQKCIUUMRORQRQNOHQNNUWSKNZSHQ]XQJH><CD@CFXXV\Z\JOW]SLRTW\UDFOZVOK?KIJ?GKB=BTMA>IUc__`YRgb]^_e`[Y[hkcla]YTGAJQTEEEE@@CJJ^\djaWHLJMSV^^YR]PE>FOMID?KVELVMC<HVSSTSOSOKADDDSSQVbYOKY\NMNX_X]aWNP\YY\UQKCEURLMUSKNNVUTLGIRgaQUJIGAPURPGHMGHIKVekibFFRPUTNIONSVXG@IJIKKAGTUNL99LTTWILBCYRY^ST\WJMITULSR`_ffd[TOAEFKUAAAACBGRM^Xfig[ILLOVYYY\Q`UC?MFGB<DPJIHLO?;GQ`]TQRSPB:@ABEOZ\aVRNV]QHIOY\b[MOP[NQVSRIAJOPFQR]PJJQ]\LHKOffWXG@AIVQPRFFTRLPKUe_ecLJYVWLOOXS\TOIEJKHPQDHNNCK:3GKSQNLB=TX[aTWXXEKHPRSNQ\Wcj_ZXUJEIJRMMMMNQRV^ZXcakcNNPMWXMG[^[SPMNM=>;GA>@OWVI@PI]V\VPPB;7>@DHFKP^U_ZRVGLMIIHPN]SQMGJDHIKAILO?AQZNMKONQWPMWZY]]RREHSPGNRFDB;?EEUZ[WCNST\SRUTNTRNADOQRZ\JHEBEEC<BCMO=<9?cc_\YU_\GIACMTPHTSdbUYYWUPLNHKKKKUOW[WRRX_kgSKNIRNLGWVVNQNJF8>DJ@HHKOXB>QJV\d]ON?976@=>KMSQY\XRZINMSLUXSXWSMNIMKJIIEUPCIYUQOMPWU[XPX]^YULSMMTRIISLD@BBDHVY`XKMRPYZZTXSSKBAMLSU\TFFIFBK@>HIGICA=?cf^_RR]_TMAANLLLPSgdZZ\cXTUSMYYYY^RLVKDGW^QMQTcWEE@C:<>CCEHBSPVQPX_VOTKH\XYWdYMMECAAIDHL=:JLMPLO<?FJX\USJMCDKPORZ[QK_aOXQU^]\a[Z[Z[RT_VVQSZ]c[VSdeWS_d_VVTWMJIORHKX[PJJHKKXUOM\WORPPTVCA<=9>TXHSnm_d\Z_gZPY[U_bdWXUUNROWVWQRO\\\\`XUVK@?XYNLVS[Z<CD@<<76AJAEOOUW\Q\VNPNI\W^XYVUSQMGGPJQJ<;CJOHGP?<CMV]VXKQHFGPTPdZIKb^RXWV[_`a^]YSYPR\ZZV\ZYd`]PfgW]__f^MPUOMFLSJM^YMUUPFNXOPOTWMQLJNVNGE<>AZQLNgg`i`aabWQX[W[^ZWTORSKPN\]JQURRRRQUPAEIAOJVW]^SX6399=;7>NQJJJLPMNGCEBBFEQUPRJNMFMTMJPMEH9CMPFDHHGC@BPRIELRCFDJNNcaLR_VNU]^_]SPZNF<FIGKMPLObXdd_R]Yfb[VgfBFILPMFONHVUR\_`ORTTYZ_[VPIFRWMKIBDDPQPYneZ[cfa\Zbg_[XVUSWKU\[RQU\UVIZZZZY][FJIHPOU[Y_SZ95?:@A<?KJQMTSRPLFJNFCAGNNKJGOMPQTCEHTLC<>EOKIMJTJ<BPXPNRQCGIGLO]bRX_[VYTTZSMLZND?BIMTUOQI__be\VZWeeV^]gIIGDFLMRHOSV[TX_VUTVTV``VJ=@JOTQC?B;V\PZkka]fad_bhee\VPR[]XW^\QMXYZSL````_e^XWSOTVWY[Y`cIEH?EC>C<HQNFHFINMVU@IJOVY\bPTU\LQAJHHSSJK=HE@;=VTRPRSLKIHOROD@B^^ad\]]PFDFKRX[[YXNNPU\VJCEQVXX\V]\YNRXX9<>@MQVXRNMLG=KJCJGJLNHHSYKKVSSRMJTVZYSPeedijiY]X\UVINRTXX^^\YIHP[[PIUUUUX`XZ\PFNN[_[\f\OHC@FF@<;GKSFIJQJRMI;IR\baa_\SaZPLBKJDLRRRBA@@>>KTOIMRQTJOLRNF?@]_e_OSWXHFJERRa^XSMKWLQSGBLPYXWTW^_QDMLK<7B:FGYTOGID9;CIIDBDDJKLRVMJUXSXDJTS`[SS`[^fmjWV\UPTOGTZRY_]]TPHXRSSJRRRRSMGJJPLUP[gY^]^ZOOMKABGNVNKDFIDIGOJKVNZa^]__V[RYRIHFLIHJMLMGD79NLOGG@BFVWNHJDLIMQXTVVZV=DFFOJYcZWUW_[OPEFOR^[W^]a^WMINQ<@A9JK[VWQME?@@II?GFIVZVWXPGQIOJ@KFGUXYZ^bVSbf_WGOZYTOWW]ZTSJW[T[a]PLYYYYZKMEKOPVXegQPU]XXVMNHHNRZIH>G=>KNVPNTOQX\WS\SPMQTSINII>MKCJBF:9NRKKNJHNOUPIDALIIQR]_X]WFFEBIS`\U[^U_ZMTPFOOZWT[VY\`OFQI?DC<LM_YQUMO<>:AG@AFXS][ORMIRILLHIJIQPY]egTVb[[ZFPOQTPTVWTPLLP\Xb\TQOHHHHJ;AR[QSTXZZPRNS^^QPWTOVPPFEEGGE\_TXXNOKX\\YG>KLC@SRLFJE:>>CGJA<DHIIWLJQGJFGKNOMQT[\^ad]VSSOF@LQaZQYi^Y_MJBJENMLOMXV=;OOPPGALUggcZ\\PLEUg_OUlnUQLRIHKPMKKKQPDGYVPSSO>>QPOS[YY[SSB?AEILNMQUVVOEEEEO@A[]VSY\X[UHGM[bYZa`VUDE;EAFILZYUaVQEK[]aX?9PJA@JTMHFC9=A@DEJEGEBIYYJNGABAOMPJKT^U[[hba\QK@;?Mb`SSac\_JICHBCGJQLZR<?LEONJMQVZ`_fg`OQRVdcZWbjbYHLOJMLOKIEHIEHTTRKPVA9EEQUaZZ_SJD<A;JQRPNSPSPIIIIP>?S]NMWZ^\FDRNPUV[UQV\GCBGBHLM^[PVOPKIJS[OJ=LDMQII@>LK<B:8?GE@AGVZZZQTE@ADMH@Ebe[R^febSROIE>AFY^WZa]^ZGJTVPGRTWJVYB@=?ON[S\YNKV_b_MK[R`g^VYYdeA=D<RRLLQPPMJKFQRTOHDBCCWOXS]^\SB;>BGBOKFIFDNMMMMHEDRWOJIPTS@CJJKPQSOUZZB>>>EGFQe]RRQPPPUYXTA@OMYUKA?BNNGB=<>FLBICWXUPIOD?ACDH<IdbPLeggiXXKLBCHFXY[PY]]\GBO[RJSTOSLL<@<ARUYXX^NQQW]]HGWUe_[\^`iiICB>RUVMNQSOGIHTTTJODD>CNM\XTX]YA?CIDFCELGHJNYYYYWJJRF><>>A<DFQMNQRLPJTOCAD=INHO]YeYTY]]RKPNFG`]LOPQT[]XKEKHSRPVIIPMSNDBAA66BC8@UQNN^^jkTVMJGOJGOLNLO[ZWLLRZFFOKNK>9IGCEPHNHMGOR@E==DFTZ[Sa^dh^TBEIBNXXT[f[ZURYZQKEIIIRK<AONMTWSB9;>@IHG@JIEUTTTTTOSJL<=:9D@GCOOIFPRLNQO?CHCFJEOVUZWTTb`OLTXVR\`ILOXba^UFMHRRRRRHAFMWRJMHJ>1CB;AISSQX\h^QXUJFFKHKLFFTTOSOLTRQKJKKF4>MLACOOFJLINKK@DBJKMRWRVb^cYUJDDLPS]_afSSLQ]VNHCKPOXS;@JMSTSVD?C=DETQ@HIJVKKKKG@H?;8=AFIC@DJQGGQYMM\X=FJDH?MSZV_^UWVYQIOSYXQXSHPRXX`_WVUYSPOJFDIIKNHKLKI?E<<;ITVN\dkbVXJCFFD@USUQb]UURXSGKXKJDK><EB??EDFMOSJKMMMM\YYMMRVUSOYZSRNTSQS[cfZZOZ\YJCRTNHJM<ENRFJOQMHSO@ERN9::JXPPPPTIG;6:BCFPKGEJGFNZTBIUQ69DKFBLU^W``Y\YQEDJKT^T[SOGISLW[ZRXYTSIDPPOFNNMHEJDJH=8@MOYW^ffkaSI=<EHEQS^]e[YZWZMJOTOOMK>@?=@?AJKQLQHJCOJJURRPJPQSJL[QRS\VWTW]_ef]\[RTC@OTSSNRHCSXKJQLOOVM8>LF=>?ASPPPPTIG;6:BCFPKGEJGFNZTBIUQ69DKFBLU^W``Y\YQEDJKT^T[SOGISLW[ZRXYTSIDPPOFNNMHEJDJH=8@MOYW^ffkaSI=<EHEQS^]e[YZWZMJOTOOMK>@?=@?AJKQLQHJCOJJURRPJPQSJL[QRS\VWTW]_ef]\[RTC@OTSSNRHCSXKJQLOOVM8>LF=>?ASPPPPTIG;6:BCFPKGEJGFNZTBIUQ69DKFBLU^W``Y\YQEDJKT^T[SOGISLW[ZRXYTSIDPPOFNNMHEJDJH=8@MOYW^ffkaSI=<EHEQS^]e[YZWZMJOTOOMK>@?=@?AJKQLQHJCOJJURRPJPQSJL[QRS\VWTW]_ef]\[RTC@OTSSNRHCSXKJQLOOVM8>LF=>?AS