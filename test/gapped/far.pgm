P5
192 128
255
LPNNMONOONOPPNNOPSTSTSRTTUSRSQSQRPQPQPROORNNPNQPQPOMQQONQPSRRQRTTSRPQQOOLKLJJKKJKJIJJLMPQSUUXX[ZWVWVTTRSRRTTVTUQPPOMNMNPRSUSRSONLIGFABDCFILNPQTV\]_c__WRMLPPPNMNMIFNRVWYUVccX\\dgcYTQHOX[[YZ]VMKNNONLNNNOMQPPOQRSPSRQRSSTTSTSSQRRRQSQSQQRPNPMNOONPPPNPPQQQQQRRQSTQSRQPPNNMMMLKJJKIJJKMPOPSTWWXZYZYVWSSOPORTQSTSQQNLLKMMORSTUSSPONLGGDECFHKLNQRSUZ^__^]WRONNOQNMMLIINSXV\[V[a]X]bcaZWLJMMUZRQWXLINNNMNLOMNOPPOPPPQQRTSRSSSTUTSSQQSTRQRQQQQPOPPMONQOQNNPPPPQORUQSSSRSQQQPONNMJKMKKIHLKLOMQOQSUXXWXWVWUTQQQQORRRQPOMLJIJMKNQSQTUVSROLIIFFGHJLLNPQUVY\_^^ZWUPNLMOQMIEDGHU[VWY[`c[S[Xe_]\HGOIRTTSZXOHPONNNMNNMNNONPQOSQPRRSQSRRSRRTTTRSRTRPPPQPNONQOOPOONPPOQQPQSSSRRQRRSSQPPOMMNMMLLIJLKMMOPORTVUUXXWWVTRQPPOQPPONPNLLIGGIJMPSRWUTRRONJIIIHIKMMOOQSW[[]\[WSROKIKRUPKFDDFNROR\`][VTVT^gaWEINPPQSUZWPIPOONOOMNOPMNONPPPQOQRQRRQUTRRSRRQRRRQQORPOPMMQNOMOPONPNPQPRQRTTRSRSTQRQPPONOKMKNMMKMKMMPPSUVWWXVXWVSSQOONPPNNLMMJJHHHEHKPRSVWRSOOMLKKMLLNNOOOPTTY\^\XUTNIDDJPYULJKMHCCKPT\SHSWRNHQSILJJEGIJQTRLHOOPPNPNOMPQOPOPQOPQRSSSUSQRTPQSQSPSRQQOOPOOONNONOPLPNNQOQQPPQQSSSRTQSTQPPNOONOLMMKLLMMPORSUTXVVXXUVUTROPONNMNLKLIGHDEEIKMRTUTVQPPPNLLONPQPQPOPQVYY[[XTPGEBAIQXUQNNTOEAFJQVMFRVPLEKLNJLKFKIJJMKHHOPPRNQNOMOPNOORPQRQPQSSSQRQUTRUQSRRRPQRPOONPQMNNPNNOPOOOOOSSRRRSTSSTRRRROPOPNOMNNNNONONRRRUTXWZXWVTUTQPQNPNMMLKJIIEDDFFKKPRSTSSPNOOOOPQSQTSRRPSTTXXVWSOHB@DIMSQMLLWUNGBBEIJGEGEJAFKMEIFKNPGELJFGPPNPOPOOOPOPNONOPQPPRRQSRSQRTRQSQRSRRPQNOOONMNNMMONLOONPMROPQSTSTRSRRRRQPOROPNOPNONNPOPRRUTUVYZXWWVUTSQPNOMNMLMJJHHFDEEGJMORRPRQOQPOQRSVTTTTSRROPPRSSPLGDCHHILKHIKTVLJFFGNKE?DBD>=PJMJHMKQCCLNIIOSSPRPOOPPOPOPQPNQRPQSRQSQRPSRRRRRRPQQPMPNNMOLNMNNLNNNPOOPNQOQRQSRSSRSRQRRQPOOOOMOPMOPPTRRVWWYXXYXVVTSPPPNNLKMLKIHFDDDDGJLONONPPPRQSTTXWWXWUTSQPPMLPPOKFFIKJDAEIJMQQJGGGKLOKWYTYGEGGUQNNMROLUUTRRQPQONPNQQNNNOPQOOPQQPRTRQRRQPQRQQROQROPMNMMLKMLLMNLONNMONONQQQRRTQSRRRQQPRQPQQOPQPNPQSPTVUXWYYXYYWUVTTPRPPNMNKMKJGGDEGGHLMLNOONPRUUUWYYYYWWTTQOKIKKNMJIJLNKC>CHKMQRLJHFKMMM\YW^TKIFUOLJTTWTYVVVQPQRNQPPOPPOOQOPOPNOPPPPQPPQQQRPROQQQPPONMMLMKLLMMLLNLLMONMQMPOUQSSRRSRRRSSPQPROQOQPPQSQTTUYWY\\[YXWSVSRPRPNOONLKJIHDDHHFIJJMMOOQQVYXXYWXXWXUUSPMNKLNNKJONQOFCBDGJOPLJKMKLKJ\YYZCFEKMMNGLNTY`^UQQPQQPQQRPPPNONPOPONPOQPOROOSOPRQRQORPOPNMNOLMNLKLKNKMLMMPONMOPQQPRSTSSPSRQRQQQROPRQPTTSSTUWXXZ[Z[YYYXTTTRRPQQMONLLJHGFFHIIJMKKOPRSUVYYYXYWWUWWVUPONQQOLNNRRNJHIGDHJMKGLPRNMQ]X`ZNGDHBGNIJKTX^^VSRSQRQPQOQPNPOONOPQONPNPPPOOPPPPPOQOPOONNNOLMLMMMLLJLKLLNLPMNNNQRQRRSSRTSRSRSQRPQPQRPPTRUSVWXZZZZ[ZYXWWUSRRQPQPQNNLLLHGHJJHKJKMOOSUV[YZZYXWTUWZXWUPPPQOKLPRSPMPQIEAAAGIGKTQQW[Y`ePHEOJKD@LQVWQQTTRQRQPROQOQOPPPPOPPPOPOPOOPOQNONQOMQOPNNNMLNJLKKLJKKKKKJKMMNMNOQPOSRQTRQSTTOROQPPNQRSRRSTUYVYX\Z[\[[[YWVUTTRSRQONOLLJKIIJKIKJKJOORSVZY[ZYWTUTV[\YXSSRONLLPTTVVURNC??AHLHIONTVd_heIMLOIH>?TYVWTSVWSRSRRQPRQQQOPPOPOONOPONOOMOONPNPOPNNOONNJLKLLMLJKJMLLLKLMLLMONMPORRQSRQQQRQORPOPPPPSPRRTUUVYXZZ[[[[[XXVUSSTTQRPPPMMLLJLLKKJKLKNOSTVZZZ\WVSQSUY[\YUSSRPMQOQVUXXXOFC@HNOSURSUWe`iiIL<;>CJM]_\^^][WQSQSQSPRRQPQNPNPMONPNPOMONPMNNOPNNNMLMNMMMMKLIKLKKLJLKLLKKMMLOOPPQRSQSPRRQPQONNPQNQRQRSTTVVWWXYZZZ[ZXZXWTTSTQRPPOPMLMMJLIKKIIJNQTVYVZ[ZZSPNOTVXWYXVUTSQNMNORSSSNFCHMQTY\TUXYb`c`KC;A@BCFUYZZ][USROSRPQRQRPQQRQPPPPONNMMOOOONMMNNNMNNOMKLLKMKLLKKKJJJJLOKKJKNLLMOORQSOQQRPQPOOMOPNOPQQPRRUUUUYYYZYZ[YYVVVURRSSQOQOPOMLLLKLJIHGKKQSWZ\]^\WTNNNOQSUY[[YVSRPNJHFGFFHIJMQV^cb\_ZSNL]TZXJGB:?@UTSUSNIFURSTRRSRRRRQSRPPPPNONNMMMKMLMNNMMMMOOLMLJKKKKKKLKLKKMKLKLLKMNLNNOPPQRQQQQONOQMMPNMNNPQPQSTTVWXZZY\YZWYVSUSSSRQPROOQNNLKKHHHFGJLNTY^_a`^YTPNJLJOQV\][XRUPOKEC=<?AKPSRW^df^_\RIGSV[XDIF==DWURSQHDESTSRSQSPSPQQOOQOQPMOMNMPKMLNNMMNMNNNNLNMMLKKKJKJKJLJLLNMJLKLMMMNOPOQQQOQNNNLKMMNMMONOPPQQTRVWYXZ[Z[YYVWVVRQQNQPRPNOOMJKKIHGHGJLOTY\cba`[VPMKHGLOW\`]YUURPKGB<;=CNVWVXXZ^aa[WNIPUQXKIBBIFQRSVRJIJTSTRQSQQRPQQQOQNNOMMNNOLKLLLMMLMLMNLMLMMLJMKKKIKKKLKKMLLMKNLMNNOOOOOROQOPMNNLKLLLNMNPOPQQSRUUVWVYXYXWVUUTRRQOORPPQQPNNLKGHGEGJKRVZ]abda\VOKHFDGMR\_\YSRPOMJD><?HS[[^XVUU^Z\[ULXRXYRRDHMJOSOQQOOPQSSRSQRQQQQMQPPQNNNLMMMKLKLLKKMMMLMLLMMLMMLLKJJKJKJKLKKJMMLLMNMOMQPPOPONMMLLLMLLLNLNOONPPSUWVWZWZYXXWWVSTQQPQRQQQSQQNMKIKGFHHHKSUX\aca\ZVPJHGFFLRY]]XUQROMLGFDIR\ddd]YTPXYQN]ZhcSQVSFLOIBIDGPVRQQTRRSSRRSRPRRPNONNOLLKKMMLLLLKJMLLJLMKMLMKLLLLLLJLKMLLLKNLKLMMNLPOPQOROOMLLJINJJJKLMNNPPPRUUTVVWYYWVUUUUTQSPSPPQORRONMNKKJGGGJKQTY\\]]\XTOKIGGHLRW[ZZVTSQONNLKJUcklf[WPOSVLLZZh`KKLRFHIECAEHRRRSRRSUSSRQRPQPPQPPNPOLLLJMMKILJKLKJLLJKNKLNMKLKKKKMLKMLMMKLLNMMNLNMQNPPQNMNLKKJJKJJJLMNNNPQSTUVWWWWWXVVVSSSTSQNQOOPQQONOKLJIJJJLMPRVYYZZWUQMIHGJJJQX[YVSROOPRSRROSajnh[URSRSLHW[VN>?DHFJPLGFNQQUSRRRRRSQSRQRQQPOMOOMLMLMKKLKILJKKLKKJLLLMNNLLKJMNOKKNKLMLLKMMMNNLOOOPQOOPNMNLJKIJKILLLNNPPPSSUUXXWVVWVTTSRSRRSQPQSQPPPOMNKKJJKIKNOQSTVVVSPMJIJIJKMOSVWVRNQRSTWXUUV^cf`[SUTOTPPX^YPHKKMPRSSHEMSYXVSSRRQSQPRRSPRPPPOPLNLKLLLJLJLKJJKMLLKNMLKLKLLLLKLKLKLMLMLLLMLNMNQNOPOOOONMKLKJILJJKKMNPNOPQTUVUWXXWUSSTQQRQSSRSOPOQQPNOOKNLJJKKLPQRROSLOMIIJKKLJJMQQQPNMNRUZ\Z_\^\YXSOPPLHFNLOOMRZV[V`c`ZMKQTX[]URRTRSRSQTRQPQOOOLNLJLKJJKIIKJJIMKKKKLMMLMJMLLMMMMNLLLKMMNNKNOPMNOORQQPQMNLKIJIIJKIMKMMLMRRRTTVUVUUSRRSSSRQSUVQRTSPOOONPOONMLMJONPPNOLJKIHGFJJJHIIJKJKJJNTX\abdcb\USOMPMKGDLSVVNQUYVTXZ[^SRXUYZXWTSPSRQRRPPQOPONLONMLLJLLKJKKILLLKILKLLMMLMLLLLLJMNMLMMMMMLNMNNQRPPPPOPQNNLKJHJKIKJKLLNNNPPSVVWVTSTQTOOQPRRSTRSTRRQPQQQQRNNNLMLKMMMKKJGGFGHFGIHHHGEFFGGGMRX\bbedbXTRSONIDDGNQPSX\abWRFJ^^XXXZX[YSSSSQRQTSQQQPPQOLNMMMKKJJIKJJJLIMLJKMJMLNMKLKMLMKKLJLNNNMMONNOOONPPORPNONMLJIKJJHKMONNLLPQSSUUWWXUSTQONQRRTSSTUSTRRQTRQSROPNLLKJNILKHHGGGCFEFEFFDEFDEECJMPSX^]^__VQMMMNJAGKKPQS[[dbRKLH\YXUU[ZXTRSRRQSQRRQPPPPPPNMNLNKJHKLKJJILKIKKJJLMLLJLLKKNMLKMKLNKMNNNNOOPOPPOPNOPMMLMLKKJKKLMMMOOPQPTRVVWVUSTRPOONRRQRTTTSRRQRRSTRTSQNKMKJIJKIGEEGEEGFEHFEFGGFDCCFKLPTSPUVVRNGGILIDLKLLPRNIU]RSXV[UJELTXWSRSSQRRQQPRQRNOPONNMOMLJLLJLJLJIKJLKJKKMMLLLKKKLLLLJMNLOLNNNNPOPPQRRROQOOOLLLHKJKKLKONOPPQRSTTWWTUTRQQOOPPPRSTSTSSRRSTSRTTSQNLMKIKIHHFEGGFGHHEECEFGJIFC@CGJORPMKMOPJEFFKIGMJGJKLKGR]USSW]XHFHMRURSSRPQRRQQRPPOPMPMMNMMMMLKKIJIIKJLKLKKJMLKLLLKMKLMKLLLLKMNNQQQPQQRQQRROOMNMLLJIIJHLMNNPNQPRTTUUWUWRSPOOONMPPQRQUSSSTTTTUUTTRQNNJKJHHJHIKJKKIKHFCFGJKJHD@CBGNPNLJKLMHFHFIGGLNLDNPPQ^a^ZPX^ZLNHGMNOQSQRQQRQQROOOQOOLNKNNMLLIKJJJJKIKKLKKLKKKLKLJLMLLLJMLMLONMOQNPPPRPRQRPLOOKKKIKLJLOLNPPOQQRRUWWUVTSROONNOOPPPQRRQQTTSUVXUUTPOOMMLKKLLKJJMNPPNLJHGJLLHHBBCFINLMJHIJNLLJFGGHKKDFPNKYV`YXTWUPLKJJKJFJSSSPQRRRPPQOPPOMNNOKLMLLKKKJLKKKILLLJLMKKLLLMLLKMLNLMONMMPPPRRRPSQRSPNMMKKKKJHLKNLNQPTRRSTTVVUTTPRQPNOLMNQOQQPRQTSVUVUWVTQPQMOMONNMLLMQQSRQRNJIGJIFHHGEGILJGDCFIQWYXPQUSNHEDJMKICGUSNHGFEHKHD>ABOQPQQQSRPPOPPOPOLNKMLMMLKLLKKJJLKKJMKKKLLKKLLMLKLMNOLOOPPORPORTQQSRPPONLKKJJJJILKMNPQSRUUTTWUTUUSQOOMNONMMNPOPQQSUVUXUVTSPNOQQRORQPOQQSUVVSPPMJIJIHHHIHFIIIEABFKV_fbXUXRMOOFGCINBLSMGBBAFKKEA>BCQQSQRQQPRRRPOOPQONMMMLMMLKKKKKJIJLJKJKJLMLNMLNOMKLNONMNPQPORRSSRSSRQOOMNMNKKKJJMMMNPPTQTTSUUVUVTPQQOONMMNNOOPPQQRSTVTTTSRPRQPQRRUQSRUSSTVUVUPPKLHIKIKLKGIJJG@@COW_eaVS[UJIMGQMMJKEFHPJBISRMFCCIJSQRUPRQPQRRQOPQOOQPNMLMMLLILKMKJLLMJLLLMMLNMMMOONMNNNNNNQPSSPSQSQQQPONOLMKIGIIKMMLMPQQRTTUUUWUTUUSPOONMONNNOPORSPTTUVTTURQRQQTUUUVUUTVSTTSUTSQPKKJGIKLIKLJIIEBIPZ`d^SSZXNMKJMQFFPPFMOIEHSSMIHKKKTRSRRQSRNRRPPPMOOMNNOMLOMLLLLLJLJLNLNLLMNLNLMOMMNNNLNONQOPQRTQRSRQQQPPNNLKJJKKKMLOOOPSRSTWTVUUTURSSRONPNONOPQQPRSTUUVSSTSQRRQSSTUVUVTVTTUTSRTRNPKMJKMJIJMMJHGIPUXac\TQUSEGNOHDHDX\OJ<?<DNQKJHFHGSRRRSPQQOSRPQPQPOPNMLMLLLMLMKKMKMKLMLMLNLMONONPNMMOONPRPNRSRRRTRSQRPOONKKKJJKIKMMMOPPQRSSTUTTVWSSSRQQSQNQOPOPQRRTUTWTRTRSRTSUTTTXWWVTUUSTTRRRSQPMMMNKKJKLKHHIOSWZaa[WVQNDDLJBDHGTXQO==@HMIKFEEGISSSQRQQUTOPPNPOOPOQNOOMNNNNMLMMLMMLMOLLMLPOPPLPPONOQPPPRQQRRSRSSPRQPPMLLNLJKKKLLMONORPQQSRVUUUUUTTSSSRSPQPPOQRPRPSRTSSSTUSSUTTSVWVYWWVUTRTQQPQSQRPNOOMJKNMILOTVX]][\WXXSA>DFFEFGORCGADJMGABCAAFHRRRSSQRQQQPRSPOPQONNONMLOMLNMOMLNNLLNMONOPLONOOPPNOQPQPPRSTTSSRQRSQPNNMLKMLJJLKLLLOOPPRRRSSSUTUVTUUTSRQRPQPRORORNRRSRSTSUUVTTUUUWVXTVVTRSQNORSVWTROONLJKNOPPRVVX\\Y[YYWPGELLJHF@LUHDJFOJGACDDDGHRRRRRSRRRPPRRQPROOMNNNPNNNMMNNOMNPOMMLONPNOPOQPRQQQQSPRSSRRRRSTRQPQOONMMKKJKKIMKLMOOPQQQPSRRTTTVVUTUTSSSQRPQOPOOPPORQQRSUXVVWTUTVUVVSUTRPPOOQSWWTOOPMLJORTUVTSPSWYZ\ZXRLVWSODBNFMP^UNQ^\KEHKPPMJSSRQTSRRRQRRPQQRPPPOQMOOOQNNNOONNOPMNOOOPOOQPQONQRRRSSSSTRSUSTRQOQPPMJNLKMKIMLJKNNMNOPQPRSRTRVUUVVXTUTSRQQNPQQPMNNPNPQTTTUWVWUUUVVVUURTSOONNTSUVUQOQONLMRVVTPMKKPVXYUQROVWWMJITTOMc\PU__LHKMTTPJTRRTQRSSQPPOOQPPPPPQOOOPPPOOPOONNONNOONPPQNQRQRRTRQRSSSSSTRSRRTRRPPNNNNLLKKKJKKMNNMPPOQQQRUSRRWUUVTVTTSSRNNNMNPMLNPONPRTTSVVTVSUUVUTTTRQRPMOOQSUQOMPNPMMOUTSMHFMPVURQQTYW\`VVTPT]W`^TT]\FAAENPMITSQTQTOPRPRQPQQQOPQQQQOOPQPQNOPPNNQPOONQPQPRRQRTRSRTSURSTTSTUTURRPOQMOLLLLKLKMKMMMONPPTPQPQSRRVTUWWTUWSRRQONLLKJLMNPRORSTTTUTSUTUWTVTRRPPONJKNNPPNPSQPQRQSXTOLMNOQOKJPT]\^\X[ZRV[ZVZWV[[C@CCINJGSTTQRSSRSPPOPQRQRQPQQNPPPORQOPQOPPONQPPQPPQSQQSRRRSSSSRTSTVSPRTRPOOOLMMKKJLJKLLMNONNOPRPQTQPSSTSTUVWUVTSOONNNKKJNOOOQRSSSVUTTTSTWVUUSRQPONKIIIINOPORRTVTTVYXXTTSPNHDGNRW^WOQVQ_dTTYV[aXULLMJMLGGVQSTRRRRPRSPRROOQOOQQQOQPRQRPPQOQRPPQQPSQRRQRSRSRSSSSTUSTTSTUSSPQPONOLMLKLLKLLLMNNOOQQPRRRRPTRSSUUXSUTRQPNMMJKLMMNOQPRPQRSQSRRTUXXVTTOQQOKKIGFILMOPRRTUVVXXWZZWWRLHGMOSY[RMRQT`cVURQX_XTOMKLLKGDTRSRSSSRRQQPPPPRPROOQPRPSPSQQRQQQRQPQQPSQPQQROSSPQSRSSTVRSTTSSTQQQONOMNJJJLMKKNNPNQOSQSQQTSRSTQTTSUTTPQOPQLJKKLMMQQPUQSSSSRRSSRQVVWTRPOOMNKJGIGJLNNPPQUUWVTV[[WTTMJOPRUWPIFN[]VWTLRYba^UQLJKKJEATUTTSRRRRRRRSPPRPRQPRRQQQPRQSQRRTPRRRRQOQRSRPRRTSSSTTUTTSTTSSQRROOPNMMLKLKKLJNMNOPPORPRTTTQSTRSSTSSSQPPNMMLKIKLNPQTUTTTQQQPNPOPRTUUURQOPNNMLJJHIMMPOQRSVUSORXXTQPKKNRSSUOOHNTX[]YSYUc\YWSOHILMLGRUVSTSTRPPQPPPRPPQQQQPQQQPQRTRTTQSRRRPQPPSSQSQRSTSQRRSRUSTSTVTSRQONPMLLMKKLKMMNOQRQQSRTSSTSSRVSRQSSQQRPONMLJLMOOQRTVUWURRPOLMMNORTUSSQQRRQPPLONMOPNRRVWUQONNQRMLNLQVXXPQLKTQOLHDJOMRb[XZWRNNYZZVUSRSQRRRSQSQPPQRQQQRPSTQRQSSPQTTRSTTRSSRQPQQRRSTQRRTRUSSTTSSRQQPPPOOMMLLLLKKLNNOQPRSRURTRUTTRSPSRRRRPOMNNNKKKKNPRSUWWVVSQONKKKLNQTTSRSSSTTURSRRQOOPRTXXTKIGKNKHIJOVVZYQKFOTSIFFEMHIU^]^\YWTYaad_RSUTSSSRPQRRRQPQROQQRQRTPSTSSTRTQTRQTSRRQRRPPQRSRSRRSSRUSSRRSSQQPOONNLKKKIMMLNOPPSRSUSVUTSUSTSSQQPPNMPMPNLLMMLNPSVXXWUURNNKLIIJJPRSRSSUVWUTWVTTSSRRSVXWRIEFJJGEFGHLPWYUOMMMKAFTQ[[V[\\[[VV`afegaTSQSSRQQPTQPPQPPOQQPQSRRRRRTTRTSRTTSRTSRPQQPQQQRRRSSTTSUSSSSSQRSPPNLMLJKKJLMLMMQRRRRSTUTUTTSSRRRRONOOMMLMPNNQNQTTVYXYUQRPNKHHLJMOQQRRTSVVWUVUTUWTVTSTVURIDIJIEEFGFJQYYTNHDGIGKTX^]]]\W[[RWdea_`^RUSSRRRPRRPQNPPSPPRQQPRSSSSTUTTTVTVSRRRRSQRRSQSTSQRRTSTSSTSRTRPQQQPNMLLKLKLLMMPOPPTRWSUWTSUSRSSNPPNLMMLMLMNOQPSTVXWYXVVQPLIIHHKMQQRQSQRVVXXXVVWY\\XWUTTPKGHKIEEJLQQV_`ZSCA@JOLONMJSQGHVUSQXZUVZVSRRRSQRRQQQPRQPPQSPRRSRTSTSUTUVTSSQUTQRRRQSRSSSQPSRSSURSUTRTPRQRQONNNMLKKKJJLNOPRSSTSUTTVTRSOQPPOMLNLKLLNOORRRSUXVYXWVTQPMKIKILOORTSQQSSVXWWVW[\`^\XSSQPLHIIGCFJQWTV\]WRIB=IEIHLPPQPEJW[ZXVVSVZVSRTSQQQPRPOQRPPPRQQPSRQTSSUTWUUUUTWUTPSQRPSRSQRSPRRRRSUSVSTSTSQPPQPONMNJKJKMLLMORPQRTTTSTRRRRRNPOMLKKKKMNPPRSUTUWWVXVTSQOONLMMNORRTRRTRUUUWWZ[\^_`]XSRQPNKLKJGFIRXUW[[VWWVGJBDQHQNLEOOW]^bYUSW[USSQRSRRSRQQQOQRQQPQQRQRPSUSUSSVWTUSUSTTRQPQPQRRSTTTVTUUVSUUTRTSSQPNNLLMKLKKILKNNRQRSVTTSSRRQPPNMMMLMJLNNOQRSTSUVWWXWVTURPPOMOQPRUVUTURSUUUXXY]^_``[XSPQQMOMONMLLRWWUVUVVSVOMHATLUTJGTPTXY\XSPQYTRRSRRPTQPQRPPPRRQSSTQSRUTUSVUVVUUTVTWRTSRTSSRQNSSTSTUUTVUTTTSRRQQPONNLMLMKKKJMNMOPQSSTRSRQSQQONOLMKLIJMMMQRUTUVVWXXWWTSTPROORQTTVWUWUUTSTUXZ[\__\ZXSQPSTRPMQTVUSTQSSUXZRIKPQLMJA=CPGTVIICGMPLMOMRSPSSOQSQQNPPQQOPQRQRSTSTTSTVUUVTVSUTSSRQQSTRTRTRSRTTTVSUTUTRQSRORONNMLKLKJLKMOOOOQRSSRSRPPOPOONKLLLLMLMOQQTWTTUUXVVVTRRQPRQRTRWXWYXXWSRRUVY]_]][VTONQSUSTQTUZ[YSRQVUXZRDHKQRPFC=BQJUQLKBDKLJLLNQRRPQPQPQSOORPPPRQQRSSSSSTUTTUTSUTTTTRTTQRTRPTSSTSUTTUVTUTUSSRQQSPMNNMLKLMLLKNLMNPORRRTPQPPPOMMLMLLKMLNQPPSTTVWVTXUTVTSRRRTRSUWX[YZYXUVVQTW[___]ZXTRQRUSQRTVY[\ZVVWZ]\ZRFDGLQRLI?EMGRONPADCFFIOSTSRRRRQOOOQQOOPOQRPSTSRRTTTVUUVTTVVUTUSSSRRTSTSRTUTTUTTUTUVUSRSPPPONMMMLLJLLKLNPOPQPRQQQPROOOLNMMMLKLLNNQPRSQTUTTTVUURQPRSRSTUVWWXZYVWUSRTUZ_``^]XTTTWVRPRTUWWXWYWWZ[^YVIKKNRRQSCEEBMKROHDCAGJPSQPRPRPQRQQQRPPQPOQPRRTRSTTTTTTUUUUVTSSSTQTSTUQSTSUUUUTTVTTTUUSQRPPPOLMMKMKLJLMMMNPPQRRTSQQPMMMMLMMLMMLOOPQRSUTSUUVVTSRQQPTQRSTVWXYWWXUSSRUWX]aa__ZXZZYVUSRUWTRPSWXSUTUY_TTVXPLa`A@A>PUPJDBBCAEIJQRQQQOPROQQQRORPQRQQRQSRUUTTTTVUUWTTSUSSSTSURQSTUUTTTVTUUTTRRRSQQOPNNNMKILKLLMMOOPQRRQPOOOONOLLMOKMNLNONQQPQSSTUSVTUSSSRQPQUSTUWVVVWVTTSSRTX^``\][Z\[[YWTTUVRNNRUWRRRW[bXSUNLR_X?:A>RZOIFHDB=BDFSQQQRQROPQPRQOQQQQSRTRQRTUTTUUTTUTSWTUTSSRSRSTSSTUQSVTRUTTQTTRSRPPNONMNKLLMLNLLMPNRQQROQOOOOOKLMPMMMNNONQOQSPQSTUVTRRROSQQSRRURWUVUTVQRQTTTWZ^^^Z\[\[Z\XRSTTSNQTWVOPY__`VRROINgb?>GHUWWUOPEGDBBBQQRPQQQPOROPPQQOPOPRTSSSUTTUTVUTSSVUSTQQSRURTSRSTSTRUUVSUTTTRROQPOPNMNMMMMLKMMOOPPQRQPPQPPNNNONNNNMONMNNOQQQPPPSRTRTTURSQPPPTTTSUUSUSURPRQRVXY\ZXWWXXXUTSPSRTNQWVVOMWZZ^VOIJMRb\?CGKXVWVQNJHHGCDOPRQRPQRQQQPPQPQQQQOQRSRSSUSTTSTUTTUTQSTTSQSQRSSRTTSRUTRTTTSRRSQPOOOONMNKMLNNLNNQQQRQPRQPNOPONNMOPNNOOPOPPPOQRRRRRRQRRPRQQSRTTTTSTSSRTROQPRQTVVVTSSSTVTRQRRRQMQPSRPORSSTRPNOOQRRNMOOQQRTPQMMNLKHTRQTPRPPOPPQORPPORRPRTRRTRSSSRTTSSTRRRSSSQRRQRTPSRQTTRSTTSRSSQQPPMNPNMMMMLMMMMONOQQQPQRQPOPONQOONNPPNPOPOOPQORORQRRRQQQPRPRPRRQPQRPQSQQPPRQPTSRTRPPQTRPSORQQOPOQROPQPQPPPPPROQOPPOPOOPOOPQPQOQOPQOPQROSQQQSPQPQPPPSSRRRSSRRTSUTTRSSRTTTRRRRQRSSSPSSTSQTSTSRRSPRSOPPMNNNONMMOOMNNPOPRQQPQPQOOOPNPONPRPPPPQONPQRRPOSPROPPPRPRQQQQQRPQPRRPPPROPRPQSPSOPPOPPQPQQPNOPPOQPROOQPPRRQPOPOOPPOPOPROROPOPPRPQQPQPQPQQPQOQPRPQRPOPTRQRRSTRTRRSQTRRSPRQQRPRRRQQQSSSTSRRRPRNOPOOOPNOONNONLMNOOOPQQOPPRPPNOPOONPNOOPNPOQPOPOOPPRQPOQPORPOQOQQQSOPRROPOQPPOQOOQPQSQQQPQPOQPPNPPPRORPRPPROQQQOPOOQOOQQOQQQPQQOOQPPQPQPPPPQSQQQQORNQQRQSQQRTSSSSRRUSSRRQQQRQQOQRSSRRSRTRRQPPQQTPPPOOOPPPMOOOMPOPOPQPQRPPOQQOOOONNPOPQROQPNPPOPPQOQQPPRPOPQORPQOQPOQQOOQNPPOPPQQQPQPQQORPQPPQPPNPPPMQQPOQOQOQNPQPPOORRPPOOOQPPPPOPQPRQQOQQPQPQRRQQQPRQSRQQSQSSSSSRQSQQQQQQQPQQPQQRTRQQQROSQRRSRQQOSPQOONNQONOOOPOQOPQQPNQPQQPOQONNOQPPPPQPQOOOOPOQPPQPPOQQONPPPPQQQOQPOQPOOPONQPROQOQOPSPRPPPRONPQPPOOOOSPPONOORPOPNQPPONNOPQRORRPRPOPQPQOQPQOORQROPORQSPQQQSRRRPPRRRRQPPQQRQOQQSQPRRQPORRSRQPQQRPPNONQOPNPOMPOOQONPQRPPPOOQROQQROOQONPOPPNQQOOQPPOQPQQPQNQPOPQPOPONQOROPPPONRQOPQPOPQROOPQQORPPROQNOPPQPPPPPOOPQQPQPPOQQQRPPOQPNNQPQQPQQNPSPOOPPQOSPQQPQPRRRPPRPQPQQPQRPQRSQQPPPQRQQRQQOQPQPQOQPPOPPPOPNOPPPRPMQPQPPRQPOOQRQPRPOPPQQPPQQPQPPQONPOPOPQPPPPQONPPOPOQPPOQQPOQOQPPPOPQOOPPPNPQONPQOQRPQONMPPQSQPOPQPPPQPQOQQPQNOQPOQQRQQOPOOOPPRORPOPQOORQPORPOSPQQQRPQPQPQQQQQQQPQQRQPOPQPQOPPOOPPOPQPQQPOQOOOPRPOOOPPOPPPNPPPQPOPOQPQPRPPRRPQNPRPQQOPPOQPQPQORPRQPPQNPPOOPRPOPPNPRONPQRPPPPRQPOOPPOPOPPQQOPOQOPROQQQPPPQRPOORQPOOPPQQOQPQPRQPORPPPRQQOROPRQPPOPRQQQRRQQQORQPQPPQOQPSSQPQQQQQOQQPPOPPQQQQPQNPPPPPNOQPPPOQPOQQPQPQONOPOQPOPOQPOPOOOPQSOQROPOPQOQOPPPORMNOPPPQQOORPOOQPPPPPQQQPOOPOOPQQQNOPPNOQOMPQOPPQPQOPQOQQOQNPOOPPQQQPPPPQPPQRPOQPQQORRRQQNQPQQPOPQQQOROQOOPQPPPQQPOPQQOPQROOPQPQQOORQOPPPOMPQQOPOOROPPOPPPRPRNPPPNNOQPPOONPPRRPOPQORPOOOOPPNROOQQOPQPMOPQMQOQPQOQPOQOPPNPOMPOPOPQNPPOROQPOPQNOPQPPOPOPQQRQQOPQPNOQPQQPORROOOQPQPOQPPPSQPPPPQOPPPPPQPRQPOPROPOQPROPPQPNMOQPOPPPQRPPPQOQPQPPOPPPQRNNQRPPORRPPPPOPOOQPPPONNPNPPPOQPNQONOOQPOPPQPPRSOPOROOOPORNQOQQPOOQOOOPPQOPPPQPPQQQPPPPOQOPPSOOPOPQQQPPQQPPOPQPPQPPPNOOPQPQPOORPPPQQSPOPPPORQQNRRPPOORQQOQQPSQQRPPPOOPQRQPOORPPQPQNOPPOOQOQQORPPPPPOROOOPQOPRPOPOPSPOOQPPPPQONRRPRPQQQPQORLPNPPPNPPPOQPOPPOOQQQOQOOOQONOQPPRPQQPOQNOQOQQOQOOOPRPOQPPPQSNMQOQPOPPOQSOPNPOPQPPOPQOORONPOOQPQPPPPNPPRPOQOPOQQPRNRPQQPOQQQQPOPQPPOPNQPQPQPPQRPQOOPNOOPOOPROPQOROPOQPOONQPPPOPPNQQPQNROOQRQPORORPNOQPQQPOROOPPROQQPRPPROQOOPRPOPQQRPPPPOPOOPOPPQOONOPPMPROOQONONPPOQPQPQPQPQQOQRORORPOPORPQRPQOPOPQQNOOPOORQNRQOQQQPOOPOPPOQRQPPRQPROPPPOQOPPOOQPORPPQORQOQPOOPPNPPPSOQPPOPQPPONQPNSQPOSPMPOPQQNPONPPQPQQQPQNQPPOPQPQQOOQPPOQORQPQOOOQPQPONOPOOOOPNPQQOPROPQQRNOQQPNPPQPPPRQQRQORLPNPOOQPPPOQPQPPQOPPPQPQPPOPRQSPPQPPPQQOQPOQOPOQOQOPPOPQOQQPPNRORNPOQQOPPPRQNPORNOOQQNQOPPPPPQPQQPPQQOOOPQORQQPPOOPPNNPQOOPPPQQOPPQOPPROPQQNQPRPPQOOQRPPOPOPPPQPROPQOPPRQRQPNPQQQOROPQRQPNOPQQOOQPMPQROQNPOPQOQQROQONQQOPMPPOPOPPOPQPQOOQPPRPQPOPQPONPQOOONQPPPPNQPQOOQOPOPOOQOOPPQPQQPOPQQOQRPQOOPMQQOOOPPPQPQQOPORPPONQOPOOQPQQPPNPOQPPPORPPPPOPPPQQPPPPOPOQOPQPNQROPOQQROPQOQQROQOOQPQQPOPQPQQQOOPQNPPRNRPOPPPQQQOPPOQQPQPPPQPPPPPRPNPQPNPQQOQOROPOQNPOOQOQOPQPPPPNPPPOOPOPPPNRPPPONOPPORNQPPPPPQOPPQPQROROQQRQPPPPONOQQQPPNOQPOOSQPQOOPOPPOQPQNOPPOPNPPRQQNPQQOOPPNOPSPPOPPOPQQNPPPQPPQOQPPOQQPOOQOQQQOOQRQQPPQQQQPQPOOPPQORQPQOQORPQPOQNPROQPOQQPNPQPPONOORPPPOORQOPNQOPOQOOPRQPPOQROQONPPOPOPRQOQPNRPOPPQQPPPPPQQQOOPPOPQOOPQPQQOPPPPPQPQQPOPQPQPPQQPQOOOPNOQPOMPQRPOPNQOPPPPOQPPNPORNPQQOPPPPOROPPQPNOQQQPOQQQQOQPQONNOQNNROQPPPOOQPQSPOOPOPQMOPORQQPPOPQPNOPPOOPQQPPQQOPOPNOOOPPOPPPQQPPPPSNNPPQPQOPNOQQOQOPOQOPQOPQPONNPPPQPPNPPNPPPPNQOPPRPQQPOOPPPQOPQOPORPQPQOPPQQPPPOQOQQQPPSOQPQQPPOONPPOQROQOQOOPOQPOQPRQOONQQPRPPPPRQNPPPQPOPPPPPPPOPQPOQQQQPONQPOORQOPPQQPONPPPPRQOOQONQQOPPPOPOQPPQPOONROOOONPPPPQOOOPMOPPPOPSPQQPPROPOOPOOPPPPPOQQPOOQQPOOQRPQQQOPPQNONOQONQPRNQQQQQPQORPOPNPNOOPOPPQRNOOPQPPRPRPONPPORQPQPOPPRQQQOPOPRNPPQNPQPPOQOPQOOOOQQQPPPQPPPOPRQOPPQOOPOQPOMQQOOPPOQPONPQPORPPQPQQROPNOOOPRPPQPOQOPPNPPPOPPPQOOPPQPOPOOQONOOQQPPQQPOQPPPQPPPQQOOOQQOPPPPNPPPQPQQOQPPOPPPQQPQNPPPQOPQQRQPOOPPOQQOQQPSPPQNOOROROPPNPRPQNOOQOPQQPQQNPPQQMQNNPQQPORPQPPOPNPOQPOPSPRQPQNNQNOPOOROONPOPPOOPQQQOPPPPOOOOOOQRPQPRPOQOPQOPPQPQPPOPRORPPPPSOPPQNPRQPPNQPRPOQQQPOPPQPQPNPPPPPPPPPQQPQQQOOORPPORPPPOPQQPNONPQNONPQNOQOPQPPOPOPQQPPQQPOQRQPQQQROPRQROPPNQQPQQOPPRPNOPPNPQOPOPPQPPQOPPQPQOPNQNONOPQPOORPOOPNPQRPPOOOPPNQPPPOPRRPPPPQNQOQOQROPQRQPPPOQOPQQPOPQROPNPPOPPPOOPOPPOQOONNOOPPOQORQPPOPQPOPPPQQQOPRQQPOPQQPOPPOQPNPPPOQOQPPOPPOPOQPRQQPOPOONOPRPQOPPOPQPQQQPQPPPNPPRNQPROPPSPQQQQQRPPQOPPPPPOPQQPQROQQROOOPPOPPPPOQQOQNQOOOPQPOOQNQQOPPOPPQPOOROPPRPNQPOPOPQPRRQQPPOROPNQOOPPOPPQOPOQPQOQQQOPPOPOPOOPSPPQNQQPPQPPQPPOPOOPPQQPRRPOQPPPOPPPQOPOOQNQQNOPQQPQPPPOPPPPPNRQQOOPNPQOPQRQOPONPPPPQQOQQNPQRQPPOOPRPNPOOPQPONPQPQNPOQOQQOPQOSONPOPQPROOPONOPOQPPPPQQQPQQQNPPQSQQOPOPOOPPQQPOQRORPQQQOPOQQPOPOPOPPOPQNPPRPPPRNQOQPROQQPQPPOQPPPNMOOPPQNPPOPPQPSPPPPQNPQPOPPQQQPPQQOPPQQPPPQPPQORPQPQOOQPPPPQPNOQPRPOOOOPOQPPOOPPPPPQRPPPQPPPPPQOPPROPOPPPROPQNNQPOPPOQNQPRPRPPONOOPOQPQPQONQPQPNPQORQPROPOPOQQOQQQRPPQQPOQOPPQOPOQQQPPQQNPOQQORPPPOPPPPSQPPPPPORPOPPQQOORQPNQPPNPPPPOPNQPPONQPQPQPONPPOPSNQPPPRPPPQQOOPPPQPORQOOQRRQOPPRORQPOOQNOPQPPPOPOOQPQNOOPONQOPPPPONPPPPQRPORNQNQPPQQQPPPPOQOPQQRPNOOQQQPPPQNPQOPPQMOPQPPQPOPPPQOPPOOOPPQPQPPQOQRPQQQOPPQPPOPPQPQPNOQNROONQPPPRRQQQPOOQQQOOPQOPOMOQQPPQQQPPQOPONNPOQOPOQPPPQQPPNQOONOQQOPOOPOPOPQNQPQOPQONQPPOOONPQOOQOPOQQPPPQPRPPPPOPPQPPPQQMPOPPPOOQMQPQOPPPQPOOOQPPQQNNPQQQOOQPQPQQPPPPNPPPQPPNOPPNQOOPPPPQQPRQQQQPOQNQPOPOQPQONPSQQOQQQOQOOOORPPONPOQOQOPOPQQOOPOQQPQQPOQPSOQOOPQOPROPQOPRQOQPOOPQPOPOPPPPOPOOPPQOONQNPPPOPPQQPOPRPRQQOQPQQOPQPPQQPQPPOOPPRONPPRPONPQPPQPPPOQOQPOQOPQOOPOOPOPPNPQPPPPQOQQPQOQPQQQOQOPPQQRQROPRPNQOPQPPPPNPOQOQPPRNPPPPPOPPRQOQRROPOPQPOPPQPPPOONSPPPQQPQPPRPQONPOOPRPRQQQOOPOOPPORPQPQPRQQOPNPPOQPPONPNONPOOOPOOONPPOPQPPOOQRPQPQPOPPPOOPOPOQPOPOQQOQPPPPPPPOQQPQRQSRPPPPRPPONPPRPOPQPPOOPPPRNPQPQPNQQNQPPPOPPPPOOPPOPOPRPOQQQPNQPOQOPOOPROPOPOOPNSPQQOPPOOOQPQPPRQQPOQQPPQQNOOQQOQQNOQOOPOOQQOOPQPPQNQROPOQPRPQPRQQOPNQPPQPRNPQQPPNRPPONOQPOOOQQPQPPPOOQPQONQOPQPNOPQQOOOPPPQPPOQOQPORPPOPPOQOPQPPOPPOOQOOOOPOQOOOQPQOQQNPPPPOQPOOQPQOPPPOPQQQRQRQRPPOPPPPOPPQPQROOQPQPPOOQPPPPQRRPPOPOQOQOOQPQNPPPOPMOPQPOOOOPRQQPRRPPOOPQQPPQPPPQOOOOOQORQPPPONPOPQORQPOQQQOPORQPPPPQOOPPOOOOQQQNQQPPPPOPOOQQQPPPSPOPOQOOOPPOQNQRNRQPQNPORQPQOQRQQQPQOQQQOQNPPONSQOQOPPONPPONOPQPOQQPPRQOROQPNPQOPPPOOQPQPQQQPPPOQPRQQOOPPOPPQPNQOROQQPQPQPQNRNQPPRQOOPOQOPPPQRQQOPRPPOQRPPQPPORROPOOQPQNQPPRPQOPPPOPQPRPNQQMOPPPRPQNOPQOQOTNPQPNOOQOOOQPQQPQQQRQQQPOPOPNRQQOPPOPOQOOPOQPQQOQPQQOPOMOQQPQRRPPPPPOOPPOPQPPPQPOQOPPOPQQQPONQRRNPPNPOOOQOPQQRPPQPQQOPOQPNQQPPOQQQPRQOPNQPPOPQPORPQQQPPRQRNOOPPQPPOOOQQQPPQRQQQPPQOOPRQPQOPPPRQPQOOQONPQPQPPPPPQOQOOPOPNOSOQPPQOPOQPOPPOPRPQOQONOPMOOONORQPNQOPNOPPPOPPQQPPPPQPOQQPORQQPONPORPPORPOPROPPQPPONPNRPQOPPOOPQQPOPQPPRQQOQQPPOSQQPONQPOPOQQQQQQORPQQNPPPNPRRPQOPOPPOPOPPQOOPNPQOOOSNNPOOPPPQQPOPRPNPPPQONNQPPPPPNQRPPQQQPPOOROQQOQPPONPPORROOQOOOPNPPPPNNPQPMPQPPNOPOOPQOPOOPROOOPQQQQOPQPQPRQPPRMQOPOQQQQPQPQQOQNQPQPQORPROOONQPOQNPPPQOOPPQQPPOOPQNNOQPQPPPPPPPPPRPQPPOOOOPPOPPPPPPOPPPPPQPOOPNQPOPPQPQPQPROQSOQQQOOQPOPOOQPQNPQPPRQNNPRNONNQOPQOPNRORPPROQQQRQQQPPPPQQPQOPPOOOPQORQQQQPQQNPQPOQPPONPQOOOOOOPOPPQOQPQOPNQRQRQPRNPPPPPOPPPQPPOPPOOQPNPPPPPQPROROPPNRQPOONRPOQRPOOQNPOOQNOQPOOQPNPQPOOQPQRQPQPPPRQQPNOOPPONOOOPOROPOPPQOPPQPPQOOPOPQQPPOQNPQOPOOQQQOQPPPPQQQOPQOPPPMNONOPOQQQOPOPPPPQPQOQPPQOPOQPQQONPQOPOPPPQOPOQPPQQNPQQQPQOPPOROQNPPPQPQOOQPOPQQRPPQOPPQPPROPPOQORPQPQPORQQQQPPPOQQQOQNOPOQOPQPQQQPPQQOOPONOPPPQPQOPQPRQPPOONOOOPOPQOPMRORPOPPONQOQQRPPQQPOPPPOPOQNNRQQPPQPPPNPQONPPPPOQPPQRPPPPOQOPQPPPSQPOOQQOOPOOOPPRPNPNRQPPPQROQONPQOOOPOQRPPRQPPOOQQQPQQPPOOSQRPMPPOQQQQRQPQONPPPQOQPOOQQONOOPOPOQPQPOQQQPRNQPPOQPOPPQPPPPQPPOOPOPPPOQPPNPPOOOPPOPPRPONSPPPSQOPQPOQSOOPRNQOOOQPPOPPNPPQOPQPOPPRQPQPNPPOQOPORPPPPPOQPQONNQOPPOPQPPOOPPQPQPPOPROQNPOPOPQPQPPQOQQOPOPOPOQQONOQQQPORPPPQNOPPOPOONPOONQOOPNRQPQRPPPPPPQONQQQNPPOQPNPOOPPPPPPNNPQPRORPQPOPPOROOQQOPONOQQQPOOQPOOPPRPQPQQRROPQQPQOPQQPQOQOQPPRPQPPOQPOQQPOPPPQPQQOPOPQRPPROPPQQPPPPRNQONQPQQOQOORQQPOPPPOPPPPOPROQQPOQNOPOSQQRPOOPOPOQQPPPRQPQQQONNPOPPPOPPOPPPOPQRRQOPOPPQPPPPPPOQOOPRQOPOPPPPROOOPPOPOQPQOPRQPPRONPPOOQOOPONPOPONOQPPOPPRQPNOPOQNQPPOPQOPOQOPOPPQOOPOPOORPPPPPQPOOQRPOQOQNOPQQPQOPQPPPQOQPQPPQPONPONQPPOPPQNOOQROOORQPOOPOORPPQOPPPPNPRPQQQPOPQONPPNOPQOQPPPQOPOOPPPQPPNOPPPQPQOOQOPQQQPORPQRROQOQRQOMPPPOPPQOOORQOQQROPQQOSPOPQNOPNPQPONRQRPQOPPQQOPPPPOPQOQOPPPPQOOMQOPQNNPQOPOQSMQRPOPOPPRPPSNPOPPPQNQPPONQOQRPPQOOQOPOPQOQPQRPPOPPPPQPQPPPPPPOQNQPPPPPPQRQQOPOPQQOQQPQPOPPPNRNOQORPPPOQOPNOQQPPPQPNQQQOPQQOQOQNQOOQRNPOPQPOOPQQQQQPRPQOPOPPPQPOQOPOOPNQPRQOOOQQOOQNRPORQOOPQQOQOQPQROPQQRPPOQOOOOOPPNPPQPPOORQRONPPSQPQPQPOONPQPPPQQPNOPPOPPQOPOOOPOQOPPOPONPOPPQPNPOPPPQQPOPOOPQQPPQPQMPOQPPQQRPPPNOOQOPPOOORPOQNPQRQPOQSOPQOONROOOPQOOPPOPORPPOPOPRPQPOOOQPOQPNPPOPNPROPOPPPORQQPQPPPRPPQQPPPPONOPOOQOQPOQRPPPPQPPPPPPOOPOOPPPPQOOPOPPOOQOPQNPPPNRPPPROPPPOOOOQNOOOQPQQQOQQPRQNRPPPPPPQPPOPOPQNQPQOQOOOPQQRPSPOPQPOQPNPPQRPPPOPPQOPPPSOPPQQOPOQPQOOPPONQQOOPOPPPPQONQQOPQQPQSRQSPPOPPOPQPPPQQROQROPQORPOPQPOPQNPRPPPONRNOOOPQQQOOQOPQNPPNOPOOPPOPPOOPRPOQNPPPQQPNQQPPOPPPOPQPQOPQOPNSRROOOPOPQOOOOQNPQOPQOQQQPPPOPNONQPPNQPPPOOQPOOPPONQPOROPPOQOPPPRPOQOOOPPPOOPOPQSQQNPPPQQQRPPOPPPQOPQPPOPOQQPPQNQQONOOPPOPQPPOPORPPQPPQOQPPRPQOPPPPPQPOQQQPMQPPOPNPPONPOPQQRQOPRPQQNQPPPQOOOPPOOQOQPPPQOPPQPPPPROPPQPQPPPPOPQOORQPQQQOPOPPSOPPORQPQQPOQOQOQPOPPPQPOOQNPRPPPQOROPOPQPOOPPPQQQPQPOONOPPOPQPQPPQOOOPPPORNQRPQPQPQSQNPRPQPQPPPQNQOPPPOQQPQPNOQPPRQRMPORONPQQPQOQQROOPPPOPPPPOPOPOQQQPQPOQPONQOONPPPPNOQPPPPNPNPPOPPOPONQOPPQOPOQPQPROOOPPPQOOQNPOPQPQOQOQOPOPOPOQPOOPOQQPOOPQQMPPQPPPNPPQOQORPPQOPRPPPPOPPQQPQPOPOQNPOQNOOPQOOQQSRPPQPNQNPQQPPPPPOPQPPQQNOPQOQPOPOQOQRQPPOQQOQOQQQPONNPPPOROOPOQROQPOQQQPOOOOPQPPQOQQPRQOQQOOPQQOPPPNOOOQMQPOPPPQPQPQPPPPOPPPOPRNQQPOOPPORPOPOPPNOPOQNQPNPPNPOOQQPOOOOPQNOPQRQROPQOQPQPPOPOPQPPOPPPRQPPNRQQOQQPOQPPQPOPQPPQPPPOQOPNOOOPQPOOPPPPQPQNQPPPPNQPQOPQPQOQOMROQOPQOQMPQPPPOPPOPOQQPNPQPQPPRPNPPQMQQOOQPOOOPPQRQRQPOPPNNQRNPOROOQPQQOPROPQOSOQPPOOPRNPOPPNPONQNOOOQPRPOOPRPPNQQQPOOQRPRPOPOQPNRQPOOQQPQQOQQQOOQQPONOPOOQPOPQOQPQOSPPPPLOPQPQNPRNORQQOOOOPOPQPQPPQQQPQOOPOPOPNOOQPPQNROOPPQOPQPOPPQPPPPPOPQPPPPOQOOPQQOLPONOOPPPOPOPOQONPNROOPQQRSPNORQPPOQOPOQPQORPROPQPOQQOQQQPPQNOQOPNPOPPOQROONPOROQPOOPQPPQQOQPQPQOQORQPQQOPQOSPQOOQQQQPORPOPPQOOPOPPPOPPPQPPQRNRPPOQNPOOOOPPPQQOQOPNPOPPROOOPPNOPPOQPOPPPPSQOPRRPQQNQOPQPOPRPOOPOQOOPPOQPOPOOQQRNQOQOPPPQQPQPPOQQOOPPOQPNOPPPPRPQOPPQPRRNNPPQROPPRQNQOOPQOPQONPQPPQOPNQONNQQPRQPNQQPOQOOPROOPOPQOOPQNQPPOPQPOQQPPPOOQOPPPPONPOPOQQPOORPQOPPRPQOQOONPOPQQOOQOQOPPQPPNOOPPPPPOOOQQROONPPOQNPQPOQOPPOOOPPOORPPOQPPOOOONQOOOOOQOQPOPPQRRPQPQQPPPOPQOPOQPOROOPOPPQPOPPPOPOPRPOPQQOPQOPQOQPPQPQOPPOPPPPQOOQORPQPPQOOOPQNMPROPONOPPPQPQQOQQQNQPPOQROQQNPRSRPPQQPPPPPOOPQOOPOOOOOPPSQQOORPQNQPOPQQQNQPRPPPOPNPQQQQOOOPNPPOQRPOPOPOPOPPPORQRPPPORQRPPPOQQPQORPOOQPQPPPPQORQPNQQQPQMRQQPQPQOPMPQOQPPOQPPPOROPOOPQRNQPQPPQROPPQRPOPPQQPOOPPPROPOPOPPQONRQPPPQQPOPQPPNOQPPPQOOPPORPNSRQPQPQQOQQPPPPPNORRQOPPPNORPPPPOONQOROOPSQQPPOPOOOQOQPOPOPQPPPPOOPOPORPOOPPOQQOQPPQQPPMPPPOPPPPQOPQORQOOPOPNNPPPSOPQPRPQRMPNPQOPQQPNQPQQQPPPQPNPOQQPQQRPOQQPPQPOPPPNPPPPOPSPPRQPRPQQQNPPPQPPRQPPQPPPPOORPOPOPQOPPOQPPQONOQOOPNOPPQPPPPQNPOROSPSPOPQPOPONOORQOPPPOQPPPOQQOQOOPRQQPOPQPNQPNROOPQOPPNPNPPNPOPPQPRPPRPPNPOOQPQPQQOORQOPOQOOQQQOOQPQONQPPOPOPPPPPOONQQPQPQPQOSQPOPONOQPRQOQOPOQPOOOQPPPOPQOOPQONROPOPOOPRPOOQMOOOOOPOQQOQOPPPONPOOQQQNQOOOQOPPOQQOQPQPNPPPPOPRNPORPQNPPOOQOPORQPOROQNPOQOPPRPPQQPQOQNPOQPPPQNOQNQRRPQOQPPPQQOQPONQNOPQPPQQPQROPQPNOPPRPQPQPPPPOPOOOPQOPOOQRQQPNNQPOPROPPQOQONPOQQPOQPPPQPPPPQPOPPQPPQPPQPQROPPPPQQOPPONPPPPQQNQOOQPSPOQRQOQQPPQQPRPPOPPPOQOQQPOPPQOMPOPQOPOONOOOOPOROQNOPPQPQRQOOOQQQPPPOPOPRPPPOPPOOQOPQOQPONPQPQOPOQPQOOQOOOQOPOQOPQOQPPPNPQPQQQPPPPPROPPOPOPMPPPOROOOQOPPOPOPQPQNOOPPOQQOPQOOQPPOPPQRPPNSPONPQQORQPPPPQOPQPPONQPOPOQPOPOPQPQQPQRPQROPPRQQPQRPPQQPPOPONPOOONPPQPQQOOPPQPQPNPPMOOPPOPQQPQQPPOOONPQPQRQQPQNPNPOOOMPQONQQOOQQPPPOPPQQPQQORQQQPOPPORQPRPOQPPPPQPQQRRPNQOPNNPOPOQPNQNQQOPQNQOQPPQPQOPOOPPPPNOOPOPPOPPSQPOQQPPQQOPPOOOQPNQRONOROOPPSPOMPPPPORQQQQPNPRPPPPPQQPPQPOPQQPPPORQPPPOOQPQPQPSQQOPPPOPQPOQQROPOQQQPONQPOOPPOMPPQPPQPONQQQOOQPPOQQPOQQPNPPROQPOROPPQPPOPPQPQOPPPRQPOSQOPPOOQPPPPOMQPOQ