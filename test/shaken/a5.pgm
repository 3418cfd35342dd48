P5
200 100
255
RSQTSTTSUTSSTQRPQOOOPPNNOOQPQOOONOMLLKKMLNNMLLKNLKJIGEGIHLLQSUUWXWXVVUTTRQRQSVWVVTROMJIJJIKNQTRRQONMOORPQRSUSUQPNOQQSY\]^[ZXVSTPRONORPSVVURPORSUWPQONJKKMNMMKKMNRVWQMGIYYWUWUYQICEJ]VWX`^OQVPDLEC@GLMZ]OSSTTTSTUUTRTRRQPNLNMNOOQOOQPQPPQOONLNLLMLMMMNLMLMKLKGIGIFJJPRSTUXVUTTUSRRQRRQTVVVURSQNNKLKMPQSTQOPNOORQSRRSTTTTQPPNNQTWZZZZWTUTQSPPORQSXYZWRNTSTTRRQQONPQPOOKLKOSXXURMLWWRTYTVVHGGP]^\V]\ONTSGPJL@IOPYVNQTTSSTSUSSSORNOPNPMPONOOOPRSSRSQQQMOMLLLMMNMONOMLMJJHGGHGHJLNQRRUUUUSSTUTQPQQSSUUVVTRPPOLMOPQRURQOMOQSTQRSSUVTSRSQOOORTVWUVSRQPRQNQPQTUUY[XUSTURSPTUWWRST[ZTOORXZ\ZZZTSYWXUXX`\NMSQOQLJRQ_aUTQ]WOGTa`_ZXSTTSSTQRQQRPMONNLMNNMONNRRSUUTUUTRQNONMMNNNOOMNMMLMKIHGGFGJKKMNRPRSQRSSTSQQQQSRUVUWTUTQOPMRQUUVRQOOQSTTUUVTUVTSSTRQMNOPPSRPPPNOOQOPPSUX\Z^XTSSQQNNUYZ\YY]`\VSPU\\^^^]ZURTYXWV[UMLLLJKIJLSS_YUW`UQPWa^_]\SSSTSQRRRNPNPMMOLLMNONQOPQSTVTUUUURPNMMONMOMNOOONMKLHHGGJHHEILMMNMOOROPQPPPPPQRRUSUSSQSPMOQSTWTRPPMTTTVUVVVSSTTUUVRONMOOPPNNNKLLONPORUY^]\WSQOOMKPV[[]]^_`[TRPT[[ZZ^[[WURRRSQQNX`RJMRIHPVKP_XaWYWZZWX\VTTRRSRPPONNOMLMLMKMLMLMPPQRUUUVVTUSRRONLKLLKNMLNMNNMMJKIIHHGIHGJJLLMNQPRNPONNMQTPRRUUTTRNNPPRTTTTSOPRTWWVSUSPQTSTTVRPNNONQPPNKLKMLMMNNSTXYZVQONNLLNW\``^\`]WSQPSXY[_^\[YVTSUUSSR\bVMVPMSYYVYZWbU\ZZ[QVWYWRSSQRQPNOMLLKILKLJKNMMPPQPTUVVVWUVRROOMKLNLLNKMOMLNLLJKJIGHIHIIIKILINNNNNNLPNQQOSQRRQRQQNOORSVSSQRRVVYXXXWRRQPTSTSTQLLNQRQOOKIKKKJLKNLOOSUTSRQKJKNW`c`YWVWUUPOQRS]dbdb`[TSWVTQR`cYU^WRPWZad`_RPW]VWc`TSQSTPSQPNNMLJJIIGJJJIKJMNNQRRTTTTWUUURQNLLLKLMKKOMLLONMLJLKHIGIIIHHHJIJMMNKNNPQPRQQQRQSONNMPPQRSSSSRQXWZZZVUSOQOPSQSOPNPQRUSROLLIJILNLJKIJNNQSSRLIJNR\a_VSTUUSQQTUW^_ace`WTTSTQZW`cYQ][\WU]\[USIRVYUUXYQSWPRNOOOMLJJKJIGGIHHIJLLMONRQRSTTUTSSQQOMLLLJKJLKJLMMMMOMLKMJKLKKGJJJKJKKLKLMOPQSPSQRSRRPQLMOQRPSRRQRTZZYYWURPNPNOOONOQRTWWVTPNMKIKNNLJIHJJNOTTOIEGIOW`\WWXXYWVTWZ]^[\^_`[YSPQPY\ie]XUHNSW^^]NQTU\eTVX^UWRRPPONNKLJIHIGFEFGGIHJKLMNPOQRTTTRRQPRNOKLJKJJKJJMLNNMNMONMMMMMLLJIJHIHJLJKNOQSSRVUTSRTQQOQOQNPQOOQTWY\]Z[WTQLMLLNNOQQSVVWVTUSOPOLONMKJKIKMQWUPKDFHLU[ZWXZ[Y[YYZZ\XY\^_`YVPOPSW]ja[^TMMNVbc]NOUVaZTPVZPQQQPNOMKKKJHFGGFEDEEEHGJKKMNPMPQOQQPQOOPLLKKIJIJKLJLMMNOOONQRQPQNMLMJKKHIJMMLPSUVUVWXWVUURQNOPQMLMOQRVZ\^]\XVPONLKLMPSTWUTUTUSSSQPSSSQNLKMOPTVXSNHGKQUWTQRUY[Y[\XUPOS[^]VIFDJUWU[f_SRQMDIWedZLPSRHCJIQRTTHRPNOKNJJGICFFFDDEDFFHHHJKLKNMOOOQNPPMLLLJKHIIIIIJJKLMNPQQTSSSQQNMOKLJJLIILNOSUVXZZZZ[VURPQONLMMLNOQUXY\^[ZVQPLLLLMPUWWVTRRSTVTTSTUTSQMLNPPSX[YTLJOTUTPMPTYXZ[XTOLKRZ[XSDDEGPRRUa\TTVKGQ`a[`KPTPEDEMYYVTHPONMMKIIIGGDDEECBEFFEHHHJLJKLMMMLNOONMKKKIIIHJIKLJJLLPOQQSTTUUTQPPLLHKGHHJNQSWVXZ\^\\ZXUTPOLMNKJINOSWZ\ZZXWSRNLLKNRXXZXSPQTUUSSSUVURQONNOPTY^^TNNRUUSOMRTYWWWXRMHINPTQOJMJGDDKSfa]eUIQSUVKL@KRLQFBKWVHEANMONLMKKKHGHHFCDECCFFEGIJLJKLKMMKOLPOKMKIJIKJJKJKKKJLNOPQRUUWVTSPOLLJJHFHJMOTVYY]\\^^YWVRQQMLLLIKILOSXYWXUTSPMLMOPRXZYWTPRTSTTQQRTUSURRPPPQX\[XOOPUSRNPVYYYXUUSLFFIOQQPLQKEIFNZeegjWNPNYRVSEALQVQNPTQIE?OOONPNLJKIJFFECCEDEFFHHJIIHKMLLNLMMMLLJJILIHHJKLJJLLIMLOQUTVVXUSPNLKIEFEHKMNSVVY\[YZZYZUSOOOMKJHJKKNPSTUTURPMLLMKQSYXYWURQQTRSRQQTUUUWWUSQTUWWTOOPRRRNT[ba_ZWWVOHEHRQTUNOJHNQZ[^chk_Y]]a`c`LAALQRVTRIOLLNQNOPOMKKJKIGGGEEEEGGFGKJILLKLJNNONMLKKJJJJJJJKKJLKKKJOPPRUTUWUTPNLJHGFFFILORVTY\\ZZYVUTSNNOKLIIHIINPRRSRRPOLKMMOPRVWYXTQTSRRRROPRSXZ\[WVSRSURTQPQQQQRX_cb_ZYYWRLHHWZXVSMFFNT[ZX[fi``d_hcc^A@AEENWWJKSTSOOQQQOPOLLKIHFHFCEGEFGJJJLLKJLMLNNNMMJKIJJJLLNOKLLJIKKLOQQUVWWTVSNKJIHGHIKMOSUWVYXXVUTTRQNLMJILIJKLORRRQPONLKKKNPRUUTXWVVVTRRQPOOQTW\[[WUTRQNOSTUTOORSY^ac^SONORTQPZa]]USNJPVVY[Zcc\[X[`[\^DIMKGMLFOOPOLQPPPRPSQNMLJJIEHFIFGGIGJKLMMLMNMMMNNLLIKGJJLNNNNLLIKLJMMPQTUVWVTQONLJJIJMMPPPUVWWXWTTRPNNNKIHGIIILNRTVTQNQLKKIKORRTTVUXVXWTRPOPNPRVW[]ZUVUXTTTVYWUTRRSUYZ^[POOTVYVRYZYYUPOQUSQU`bdb_Vc_[XWTHCONGNQNTJNPRQPQRSQSQQNNNKLJIHGGGGKJKLLKLMNMNOPONMMJLJJKMPLNOMLKLKKLNRRTVVVUTRONLKJLLMPQUSTUUTTSRQNNONJKIHFGJKOSVWWURQOMKKLLOQRTUUUWXZXUROQPONNTV\^[WVW]^ZVZ]^\XTPONKLSUOQVYWXUQOLBBDGMU[XS[abcfOITQFE@ASTZ[V\SNZ[RPONSSRSSSRPPNMMNKJKHHLJKLLLMLNNNMPNNNMKLLKJJKLNOPOOLKJKLPNOSSSWVUTSPPOMLNOPRSRSVUVUSRMNMLMMKIIEGEIIOQVXXTRPNNKLLMORSTURTV[[XURPPNMKORV\\\[]\`a`]\_a^ZTPMKIFHJOSX[WWUPHB=;@AJR[]VWadffRJPLI>AHWVWYYTTYY^RMGORSSSTTTQPPPLMKIJKIKJOLNOOMNMNOPOQOMKJJJIJLLNONNPMNKMMMNNPRTUUUUTRPRPNPSSSSUTUSVTSRMLKMLMKJHFDHIKOSTXVTPQNOMMMPQPRSRSUXY[WUQPNLJKMSX\\[^]_cbc]\]][YTQNIJHBDMTY\\WSNICCBBEDKQVTQ]_UZRMNP@GDCSWV[b^]]cgcZKPQSRSSQQPPPPNLMLJJKLMLNPNPNNOOOQPQPMLMILHILLMMNONMMMMMLLNNQSTSVUUTSRRRORSSWWWVWTRSOKLLKJMLJJFCFILNQQTTRQOPNPPOOQTTTTUV[Y[XVSPPMIIINUZ\][]\`ba[XY\ZZTOJFFFDCKQWY]YOLLJGFIGDBORRQ[\ZQMGLRC@IEO[b^^`[ZgfcZFQSQRSSSTRQNOLMOKMJNONNOPRQQNOPQPPOLKLJJHIIJKNOONNONNLMLKMNQPQTTVVVRSTTPRSTVVWVWVTTPNLGJKLNIGGEIIIMMMQNPPONPOORQSTTTUVWUXYVSQPLNGDHLSX\[YVW\_b^ZY[_[RJDA@ACHNNNPZ[ROXUWYVMEJ_\VP\cc_KDOE55AFUY`YZ_bc\]TKLOQQPSRPSOPPLMNMKLLPOORQPQNNQPRPPNOMNMIHIHHIJMMOMLNMNOMKLLMMOQSUUVUURUSQRTVVVVWVUUROMLKMLMKLKFGFIJKMOPOONPMNOQQQRRSVUVVWVTWRRPMJFDBFOW]\XSUV_`_]\__]QFC@>>FNMOLNTXPPVXZYWRIO_aXY`cgcIISF;6>FPZ_XTY``ZTNHLNOPOOPQPNNONMMLMONNPPPROQPPPPQPPPMMJIJIHHJHKLNOMLMMMLMKJJKLNOQTUTTUTTPRRRRSUUVVUUSORNOMNNMKKJJKKMMMOOQPQPPNOOMPNPSRTUUTSTTROPMKGCDELW[\XVTVY]a]]^^\PGHD@AHNNQOQSVUSPUTPNLLQ]]\\Z`__DCJ@>6:>M\aaLNYVKPSVLPONONNLMMMLMMLNPNOPPORPRRQOPOOQOQONJKLJJGGHJLLLMLLLNKGGIFIKMOPRSTRTQROQQPPRSSQTVTSSQRQSSRRPNMMLMNOOQRRSRPQPPNMLKLQRSUSQNRQQRQNMJHFINUZ\YWTVY[^[Z[[YSOONHGJPPORUTSRRMNQSPNPT][YVZ[_\GJMK=?75L]d\MJVWMQOROLKKLNLJLLLLLLNNMNQPNRQQPQQRPSQQPPPOOKJJJIJJIKMMMLIIIIGGIHGJJMNQRQRRPPROONNOORTRSUSSSSUUVWWUSPPOQQTTUWUVVQRSNMJGGHJOPRQQNNPOQQPQOOMNPUWZZ[XYYYXUSSSSUUSSNMQUSPQQUSOKGFHRXWZ`[TT[eb\^XR]ZPXMHWgd`IMVVX]NQQNMLKLLLKJKJMKMMLMOQPRQSQRRRQRRRRPQRPONNKJLKILIJLIJIJHFFFEEGIKLOOPONONONKNMLNONRSSTTRUVY[WXWUUPQQSRXX[Y[UTTRMKIGFHIKNOPOPNNMQQTTUTQSSWWXX\[[[YVRNLLNVWWRQMTVSSRRTTRKIHJPY[\\[W[Xdgc\[Wk^ORQUXac^QHPWa]RUIIKIKJKIIKILLKLLMOOOOQQQRRRQRRSSRQURSPQPLNKKJJKKJIIHJHHGDDDHHKMNOOMOMOJJLLKJLMMNPPQSUWW[][\ZWWUTUTXZ\\YZVSRPNJIFHHHJOPQORMKMPRWXVTWTTYZY\\]\[[XTLKMRTTTMMNTWUXWUSVVPLRRNNUW[ac[Z`a`^clph``W\WXRZSNPSVORWFKJHKIIHIHHJJLKMMMPOPPQQQRRQPSSRUSTUPRQOOLMMMKLHIIHIHHFFDEBEFGILOMOMNOIKHIJKJLKKNNQRSUV[^^^][ZYVWUYZZ\[YWTTPKJHHGGKKMPRPPONNQTVUVUTVX\[][\\\Z[YUQQRQTSOONQUVUYZXUVZRMOSQPSRU^_XXVY]^^gkgZ]Z^VUPWRNUUWLNMILLKJJHJIJKLLLMKKMPPMOPOQRQSTRUSTTUUTTQQQONNOLJKIHJKIIIEDCBDDHJJKLMMLLJLKIIIIIJNLOOOQTXZZ\\]][ZYXXY[]\\XVTQMMJIIJJKKNNQQQSSQRSUWVQRUY___[[ZZ[\YVURTQTSUSTSQTVYZYQR[UMMQNQPLTVW[WW[d_MRNLQXba\YX]^_g`B:;<IJKKIKJKJKLKMMMMONOONNMPRQQRRTSWSUTURSSQQQPPMNKLLMKJKJHEFBDCFFGIKMJLLLKHJKKJKJKKLLPQQTWW[\^\^]^\[Y\[\^\YUQPNKJHIIKIIMMNOQSSSQQRPQPRV\_`a][X[Z\YXTSRTX\[\XWUTZY\XRSZXPOQQTMJNVVYX[[``RQHE[``efZX\ahha=1;@JLJJLMILLMJKOMKMNLOOPNOPNPQRUTTUVWWVTSSRTQQQOMNLLNLJKIFDEBCDDEGIHLKMKLLLLJMKKJJKLLMOPRSUXWZ[_^_[XYYY\]YVUQOMOLIJJMKLJKLMRRSPQPNQORRXY\^\ZXY[\ZWVWVTW^ada]YYVSTY[WV_^XTORSLDLWZZ^ii^]X[R\[Vb^\\TTZfha@53>OJLJKIKLKMKPMMNONNOMMOOONNPPQTSVVVWUTSTRSPQQPPONNOOMLIHGFECCGEDHJIJLLLNNMNKMMKKLJJMMNORSUYZY[]\\[[YZZ[XVTQNPNNKNLLLJIGGIKLNMPNNQNSWVVUXWWTVZYYYZZZ[Z_fbb\X[XRQWYWX\]YUSRVPJMZYW]jj[[\]Sb^^eaVQNJX^jY:=:>KMLKJMNONNMQOQQPPONOOPNMOOPQSRTVUVVVUTSSQRQPROOQPQONNJGGEEDFDFFGHIIKMMMKMLMMNLLKKLKNLMOQPUWXZZZZYYY[[ZZVSQOQOQOOPPNLGEBBDFHJLNPQSVUTQNONLNNSW]^]_]^^`b]_[\Z\RQUWQSVXVSVVUKGJUQMORQSYVT^g_ZXXH?=<`^UPFHWYOMJLMMOPPQQPRRQQRPPNOKKMMNNOSTSVUVUVTSRORPPQPROSPOPNNKKFGFDFDCFGGHJJLMNNOOLMLLKLJLKKMLMLOQRUXXXXXXWXXXWSRPOQQTTTSTPNJC?@AACGKMOQRUTRKHFFHIIPWZ__`_^_`^\[`^^[UPRRNPUSRRTTOKDJSOLJNQSQXVe^c[V[DID?Z_YSGJWUNLMONOOPQQQRSSRTTSPMOMJLLKNOQSTVXWUUTTTQPQQQPQRQQPPMMLJGFEGFEGGHJKIJKKONNNONKMKJKIIHIIIJMNPSRUUVVTTUUVTRQNOQUWXWUVROGD??=@CFJMPQORRMHBCDFHHMTWZ^abaa`__`bdd]TORSVYSNMPMJGFMURTUQHHMR]WRTZT`bPKIH[[USLOQOFMMPMPORRSSSTUUTRRQOPOKMLLNMPRTWUUUTTSRQQOPPOOQPQRNNNLIHHEGFEGHHHLIJJMMMMMNNLLKJJIIIGHHILNMQQRRQSRSRSSQPOMPPTUWXXWUNKDB@BCEGJLOOPRPJE@@AFGHMSTWZ`ced`_`babc]RMQSXXRLNSLMHJRVPRRQJBEOZaUV[\`YROKSTVQMNXQOELNNPRQTQTUUTWUVRRQOMLLMKLLPPPSSUUVTSQQRQOQMNOOOPOOOLNKJHIGFHHGIKIKLLLJNMMOLMLJHIJHFGFGIKMNONROQOOOMNPLLLNORRWXYXWWTPIFFGFJJKJLLONLHB?@BEHKORTTY_eefc^`]ZZ\ZUSTVTVUROVXXKIJLNSWXIGFFOY``SONPNOQOHDCF>E@EKMMMOPRRRUTUVUVTTSRQPMMLMMONPOQSTURTRRQQQPPNOOONOPNPMMLJJIGGIIKKIJMLLLKLMNMMKIHGIJFHIHJKNMNPPPPOOMKKIJIIJJKNTWVXYXWUQLMJHKJJHIKLOMKDA;?BGJMRTVVW^adc``\ZYWVSSRVY[Z\WRW]VMIKMKPVXIFDJVX^bMSKOIROLOGAI>><COMNNNOSTSUUWYUWWSURRPLKMKKLLOPPRRRPRTRQQNQQOMONMNLPNONPMLJJKIJKNLKMMKMLLMMNKKIHGGFHIHIMONRRQRRPNMKIHIFGHIIMOQTVXZWWTQNKMKLHIHFHIMKJEA?@GJNOOUYUY^d_]\ZWVXYSLMLPW[`b`[[YSLFFFEJPQLM>=ccYWQUMIDKURHKHJKNNMJMMPNOOSTUUVWVVVTTRPONLKLLNONNQQRPPQQTQQSRONNLKMKMMPPNMNMMMLJMLLKMMMLKLKMKKLJIHGHFIKJNRQSWUSVSQRNKHHFDEDGGJLNSTVVVUTQOMMKKIFEDDHIJKGGEDINPMSTVVW]]ZVTSSSTROMJJKOUX`_XVUUOGECFNVXMPDC_cQQNTMIJPKHBJJKUXTPEKJMNNRSQTVWWYVVTSSQOMNLMLNMNNPNNOQPRPRRQQPNMKKLLLMPQSSQQMNKLMLMONLKMMMMLLMJJJFGHGHKORQVYZYYWVTQMHFGEDEFFIIJONSTUSSPPKKKIHHCC@@BEFFJLLLLMNPPSSSVXXTMKKJMQQPMIFJPQSWXRPPPOOJGOUXYSZSKSRHG[T^`VSTZQHGMd`ffUIKKONORSTTWWUVWUTRQOMMMMLLLNLLMNPMORRQRQRPRPLLKJLNPQRTTRRPOMMMOLMMLJLIJIIJKHEGGGGINOSVZ[\][ZWTPOJGEECEFFHJJJMOPQRQNNLLJJHICA>=@BCGLRTSPOMOMOPSTUSRMJFHLOPOLDDKOPOQUPPMJNMHHQNPPSYTTVTMKS`aaOLQXRIFS_aqlZGIIMMNPPSVVTWVWUTSQPNMOOKMMLMKKLJLNMQRSSSROPLLKJKNPRUUUUSQPPMMMNKKLKIHHIKJHHIFEFHKLQVX]\_[]YUSOKIGDDCCEGFHJKMNNOMOMOMMKLJKHB>?=>CHMSVVUROOKLMRTVWSRKIJMMOPIDBFJLMKIKPRKNKNPRMGJPQJLUXZ\Ya_XJGRVMR[_dimjTIIHKLNQQRQUWUVUTSTRPLOMLINMKLJILKMNMPSTTTRQOMKKKKNORUVVVTRRQOOMKMJKIHIHHJGGGEFFFFJMRUX\[[\YVTSMJIGDDCBCDFGLKMNNOMNNNMMLMJJJEB?<=>BIQXWSSNNNMMNTWXUQMLKOONLJDBDEJMIDJRYVTNOQOSMJMTPUQXVZV]WONRNQQUY[bim_VGIJKKNOQQSTUUSTTRSPOMLKLKMKLLJKJJLMPOSTTSPPPLIIIJOPRUYXUTVSPNOMKLKKJJGFGGFFEECDFFILQUVYZ[XWSRNNLHGFCAAACFIKLPPMONOOOQNLOLMJIEB>=>@FOTUSSSRPPOSSWVWUQNNJMIKJJHGGFGEGW\`b][[\Y[UQZa`f^UGGIPVUTMNTV_ea\a][bHHHGIKNOQQRTTTTSROONNMMLMLJNJLJILLNOQUTUSQPMLJHJKMQSUVWWVSRPNNLKKIGJFFFDDDDAEEEEFHKNRTUVVUUSNNLMIHFCB@@BEILQQSQQPRPOPOMLMNNMIFB??BIPUVUQORTXWWXVYXVPONLLJHJLLHDA@@I[ba`^]a`bZOV\Z^e^YJMGGOTZWYX[_ddY[XVdGHIJJKLONOQQRQRROOONMNKLKMKKLLKKLNNRSRTUSSPOLIHILLORTUXWSUQQNLLIJIJHHGECDEBCDDEFHIKOPRRTSRRMNNLLJIFDBACGILOSTTRSQQPQNPPNONQRPLGFCEJPWWURORVY[ZYXYZXQLNQPMLORRKE>>=CY^[YXWXWWUNW\[TW]\FOSWTPROX[b^ajX^]ZkGFHGIKJLKNOPORPQOONOLLKKMLKLKKKKLONQRTTTTSQPKIGGJKQRRTTUTQQNMLJJKJHIIGFECEDDCHHGJJKMNQOPPPMMLKJIHJIIHHJKKQRTUUSRQOPQPONPOQTTTSOLLJNRVXTOPPUYZ[YSUYVPMQRTSRQTRKD@==CUZ[XXUNRTVTQYVUQVSLHPPMIUPWY[dafXYZYeFEIIIHJJLMOPOOOPNNNLKMJIMKLJJLKLMLOSUTWVVSONLIIIJMQRTTTTQSOPKMKKKJJKHGFDFEEGGDGIKMLLLOLLLJLKIIGJIIJLMNNQSSUUVUURQPQPOOPQRRXYYYVTSRRRTRQLJNRTWWSONOOOPRSVVSSSM@A?><@JLNOPOGJU^d]LJIGIBHHJJSRMGWW[^\YMPMNRFFHGJIHJKJNLMNOMLMKMILKJKLKJKJLMMQPSSTUVSRRLLJGHJMOPSTRQQPNLLKKIJKIKJGHGGHHFGIKKLMMMJJKIJKGGGGGHJKJNQSUTVUVVWVVRRQPOOPRRRUX[^^\Z[TURNOLKJLNQRRQIIKJNLOQRQQQLE=:==9?EEEGHIHKV^`bLKKQNFIACKOPFJOVUTRRMQGOTHGGFIIGHIKKJKLNMLKKKLJKJIHKKKKKLNNPQURTVVTQOMKIIILNORQQQOLMMJJMKJJLIIKGFGGFIHJKMNNMKGHFHFFHGEEFHGINRUXWXXYXXWWXRSQQRQQQQUXX[``][XXRRNLKHKKNNMLMKGHGJJJHKPQOF@<:>=>AJLIFJIGGX\X^PTZSLTNLOUZSTXMJDMOVZZPT_IHHIIGJGIHIJJJKJKKLJJJKIJKIJHIJMOOQSSRSTSRPLKIFIILNPRSQQNKKJJKLJJIHIIFKGGIIJLMOOPNKKHFDDFEFEDGEGIILPUYZZXZYZYVWUTSRRQRRUUZ[```_\VTQNNKJHIMOKGHGIGFDIJMJKOONB>>=>@ADGLHGLLDI\\\ZUXWXNSURRR[XQXQIERQXYWQQ[HGGHGGGGIKJJKLKMJIKKKKLJIKIKJKLMNMRSRTUTVROMLIIIGKLMPPNMMJKJHLGJKKIIIIHIHILLOPNPQNKIHDGFEEEEFFDGHKKPUVY[\[Z\YZVSPQRQRSTWXX[^^`]XUPNLLLMIKMJECDFHIHIKLSQOKKHA>AEKKHHDFPLKPNR_bddch^^NPLINRX]]_^bUVX[YTPP\JIGHIGGIHKIHIIHJHJJLJIKIJJKKKKLMNPPQTUSURRNLKLHHJIKNNNNLMJHKJKJJMJKJIGGHHILOPQPPPMMIGEDDFFGGGGGHHHMPRUX[\_][[XWROOQQTTUXY]Z^`^\WPNMLNMMMKKGEACFMLOKMOTUPPLJA>AHRTNKHHMHGKPX]Y\^gkcc`TQLOMPUZUccXVPRRQKNXIJHHJHIFGIIIJJIHJLKKLJIJMKJKKLMMOOQSRSTRRROMKIIGHHILNNNMMLJLLMMMNLKLHIGHIMMOQTQQROLHIFEFFFIIIHIIJJMNRTWXZ^`\^[UTOOPRQUXYZZ[_a`[UMJKLMQPMKJGDCGNRURPNNQSRQQOF@DISUQLKIACGLO[cdY^lligdWLI[PPOQQSUJO\URRJFXJJJIIIIIHJIIJLLKKKKLLJLKJMKMNLLOOQQQPPROPNOJJHGGEHKKNMLNLKKMOPORPNNJKJJJJJMPRRTTQNMKIIIFFGHHLMKMMJOOQSTVX[Z^]ZXTOQQTSUUXWY\___[TKIHNQQPONLKGKPTWYTQKKNOMMNJHGIOUUROLI>>BLJV_bTYbeaf][PQX[QMQRQQLPVVOPMLTLHKKJJIJHJIJKJKLLJMKKKMJLNMMNOPOPPPPQPPNOMMIHFFEGHIJLNNOMKMPOPRRSRQNMKJJJKNRQTTTRPNIHIGJKKMLKLMOPOQPRTSUVYYY\YVRSQRSRTVVVWWZ]\ZTMILPUUTRSSRQQVVXWROJGJJHDACINSVSSVUPLEDDJ?COPFNa_a^ZR[]b`\ZPPaU][beSVHGAJKKKKJLIJIJJKKMMLKKMMLLLLNMONQOPOPOOQONNKMKIGFFEDHILKMNMNPPOSSSVTTPPNNMMMLNQTVUVUPNLKHKJLLMKMNPQSTVUTSSSUVXXXVUSQSTTTUUUUTVY[[XSNJNQTVXTVXWUVWWUUTOIGJFB=?CKPVTNORSPQNKKE?DJPJO[`\`US]a]]^XYWZR[donWXRI<KKMMJJKIJLJKJLMNMNKKLLMLLKMPOQPPQQQPOMLNNKIHEFDEFHKLMNNOMPOTUWYYUUTQNONONQQRUWVVURPLKKLKLOLPNORSTUXXVTTTUUWWVXSSSRTTVVWXTRRVWXWRNMOUUWWXVVVSUTRRTRTNLLGA?DJNSTTNMNOKNUTNGAIOTY[ZZU\YUX[QQVPWRTRabceOOWQ>LKKJMMKLJILMMMLNKNMNJMKMMNOPOORQQRQOONJMJHHIFFEHHHKKLOONMOQTTXYXUVSTRRQRPRSUWWYXURQNLKKJLNNPOQQSTYXWVTTRTUUWVVUSUUTUUTVWSUTVYWUSONOTVYXYXRRUSRROSVTOMKHDAFMQUVSNMLHKNSVOIDMPUX[_VVS[\XZNJQRZVVR`^aaSNXP>LKLLLKLMJNNMNMMLONNMLKMNMPPOQPQPQQPOPMNKKHHHGHEFHILKMNNNPRSQTUXVUWTSRSRSURTXXWXWWUPPNOOMMNOPQRSSTWUVVRTSTTWVXVVUUUVVWWTTRRUWYYVSONORVXZZXRPSRSPSVVSLJKNJDINNQSNGFMOSSLPKJQRMQPOLFNKRO[_NM>D_hchdfhaLIF=7LKLMMNMNNNOOMONOOONNNNLONNQORPSRQOPPNNLKJIHIIEGHIJJMOMLNOPRTUWVWTUTSRUUTUXYVXYXVWTTQOLLMLONPRSSTUUTTSOQSUSWVUWZXYWVVVVTPOPUX[YXRPOQSTVWVQQQSVTUVYZSKHHKJIMNOOTRHFMQTNHJLNWUOLQQMHBIJQ_dSLBBackhfbc^DEC?<KLLLMONPNQONOOPOPPNOLONPPOPQQQRRRRONOLKKIIIFFFFFHJJMONNONQRSVVTTSRSTSVWXVVXWWYWUWXTRMJLMMMPSRRQTVSTRPRPSSWUUWWWWYYXVTSRPNPQW\YWSQOSSSSUVSRRSWWWWZYUMGIILLMORRTSQOIHIECGTXVSQQPGJLEEOV_eKJRKbhd`\XedGHDBALKKONNONOQOPQQQQROPOPQNOQQSPRRSSSQQPNKKJIHHGJHGIIJMLONNQQQSTSUVTURSTSVWZXXXWXVWWYVUQNLIILMQRSRRSRPPOPNOOQRTTTWUWVXWTVVRRNQQXXZUTRTTSPRQRRRPSTVUVYWUPIHGJKLMNQQNRQKLKFELTZUQQNKFLPLGRYb^IEQMeifeSNbaMHB=GKLLMOOPOPQPRQOROQRPQPPQQRSRRSRSSTQPQOLKLKIHHGHHJJJLNLOMMPQQUSTVTRSTSVVYYWVWUSUVXYVSQMKIHKLLPPSSRSPPNONPRRRRRRUVWXWUURQSQORRUWXVTTTTTSQQRRUSNNPRRWWUSOKGIKKHJLMNPTUSUUTQW[a[RIEGJD<9GMOQTSVPeqeiIU]bKQOHVKKNMONOQQSORQQSQRRRSQRQRTRTSTSUSRRRQPOMJKLKHIKIKKKMMMMPOPQRRRRTTTTTWUYXXVWTVTTVYXWUOMIHGGLNNRPRPLNLMNKKNPOQOQRUUUTSSQQRURQQSWYXZWWUUQQPSTXTMHJNRVWWUTMKJMJKIJLMUYZYVVZZ[]eaMKKIIE@;KKHJNUVRcfhgVQYYKOKPUJKNMOOOOSSRPRSQRRSTSSRTRRUSTVUSTRSPOPNMLLLJHJLKKJJLKLNONOPQQQVURTUUUWXYXVSSRSUUVWVTQMJGHJKOQQRQPNMLKKIKMMOMNLPSTTTTQRTSVVSQTVYZ[YXVUUUSTVVQKGKNVWYXWTPMMKILKJNSY\ZYTT[^ZXTTIGSO:7?CTTKKNQXSabaYRXRVPKLQZLLNMNPQRQQRRRSRRRSTTTRSSUWUUTTWSUTTRQPMOJMNMMKLKLJMLMMMPNPQPRSSQTTTWXYYUUSQRRRSUVSQNKKJGJNQRRQPPNLKHIJIKKKKKNMPTXXVVUVVWTRRRVXZ[XXXWWXVSTTSJGIMRVWUTRPMKIIJMOWZ]YYWQPXXYXSRMKUQ99=<ILGHLUW\^dXVX\V[RDJU\JKNMMQQRSSRPSRTSRTUTTUTUTVSTUUVVTSTTQPPOOLNOOMNLLMLMOMMOONOPORRSQSUYZWWVTRRQRRRRSRPNLKJLMORTSSRRPNKJJIIJKKKKMNRUXYXXWVXVURTRVXYWXX[[\\XVSTRLJHKPSSTOLJHHFEHOVZ[ZTORQOQSWSNOPPUTHBC<GJA?NRNWXWRVRZgbXUUW_KLLPNMQPSQRSRSRSSRUTVVUTVWVUWWTVTVVSTTRPPOPNMPPNMOLNNNPOPMPOPQPQRTTWWYVRRRQQPPPRSQPNLLMMNRRVUWWTSQMKHIIGEIHJLNRWZYZXYVVWUTSTVWWVTV\]^]ZTTSRNLIJNRRQMGFGEGEGPYXYXSPQNNPXXOMOMPSPHB>=NHB@ILNRVXPPU\dd`[WTZKNMNNOOQQRSQRQQRTTTSUVVUVVWSUXUUUVVUUTSSSQQPPPPNNLPPOQOONMNONNORRUUTTTTRQOPNOMNMMNMKKKMMQSWVXXXXXQOJKHHGHFIJLPTWXXWUVUTTTVVUWVWTVTY\\\ZWSUQNOJMLOROJFFGGFFJTYY\_ZVVOSW[VNOWWVPLC>B@VOIJORNNUTYX`f`aWTXW^KNOOPPPOQQSQRQPSSTTTUTTSUVVVWUVUVVXUWUSVSSRTQQPOOOOOPRPNONOMNNPPQSTSUSQOOMNNMNJKKJLJIKLOQTVX[[[XWROLJHIGEEGKLPRTRURRRTTQTUWXY\ZYYZ[XZZYXUTPOLLLORSRKECEGJJLVYVY\^[UORY]WQRWTRMIBAAFUXKVLNSZ\YW]glZ\[^TT]NONNPPPROPQRPSRQSRSUUTUUUUWVVVXWWXXZWYVVVUTSSRRQRPPPSOOPPQNOOOOPRQQRSQQNOMKLJHGHIHHIGHKOPTVY\\\[ZUPKKFFEEGEILMMPOMNOQQPSRWZ[]^_`]]YXTRTUSNJLLLMQSURNFBEJLMSTUSRWXUPJOX]^^ZXPOFJVWY]UTJTVVZYY\\^S\UUJJHDHPPMNPPQQQOQQPRPPSRRSQTRSRSTTWWVXWWWYWWWWVVTSSRSPPRPOQQRRRPOPONPPPPOQNNOLMMJIJGEEHGGGIIKMPSTX\]^]XVQMIHEEEEEJLKLJIJLONOPQSXZ]]_ceba]TQRRRMJHHLNORRUQKEEGJNOPSQNLLPQQMLTWX[YXOUOJX`^TNPORTW[TX^[VOYTWOGEBBQPQROSRSORPQQQQRRRQTSSRSSRWVWVXWXYZYXVZXXTVTSTRPOOPQRQSRSQRPQQOQOOMOLMLJJGHHFDDDCEDGHJJLKRSUY]]\YUQMKIFGEGFIHLJGFGLLOQOQSTY\]abdeaZVPPPMJFHJMORUTTPMJHKQOQRQQGEFIILLJLOTUYUPSWQOU^UIOHKTWbc\^YOTMORGBIKIRQPRQRTSSRSQRPRSPQPQRRRRSSSUVWWWYYYXYY[VXWUUUSROOONNPPSQRRRRRRPQOOONLJIHGGFDEBCABCBFHIIJLNRUYZ[[WUSOLIHHIGFHHHIGIIKNQSUTVWZXY\\cbaZSNNKKKILOQRQSTRNMLLNNNONJJFDIMNOMHNSUUXSTRXZPQ^\KH=@OZ_f_]TPXWVP@AOTGTQQQRTSSTQRSQOSQQQQRQPRQTRSUWWXZZYY[[XYYYXUTTRPPNNNMNOPRPQQRRQQQOPNLJHHHHGGFCCABCCEHFFIGJKMPW[ZXWUQPNLIKGJGJFGGHKKNORUWX[YYXTWV\[XVNLLKJJINSVSQPROPQRUOJJMIBADISXYXSPY\ZYWTRNNP^]XVGCDBKTRXVY\STPLG?DPM>USUVSTSVTUSRRQRQPPPRRQQQRSTTUWXXYYZZZYZYYWUTUSPOOMMNNMPORRPSSSPPPOKKHGHIGFFEBCABBCDFGGHGFHNPVYWVWURONMNKMKGEDEIJKMPPTVZ[\\YSQPTTWUQMKKILINRXVTRQROPSUVPIFLJA;BJWYYYQPZ\\XVTPOTW\XWSMHEAMUPOTQXXLQNHCDOL@UTUTTVUTUTTTRSTSPSQSQPQPRRQTUVWYXX[Y\\ZXWVWVTRPOLLLNNNONQQQRRQQQONMIJJFGGHHFDDACDDEDHGGEGJLPVVZXVTSQONMMKMHFEDFINMMQSVYZZZWSOMOPQPMJIHLKLPRVXVSTSQOQSRNIHNLC?=EQWRSSPX[ZSNOSY][U[ZZONKGLPIITVYSSPSPDJRQ=STTUUTUVVVVUTSTQRRRQRSROSQTTRUUWWYXZXYWXZVVVQTQMNKLKLNPRRSRRPQPOONJKIIJJLJIGDBDCCDFGFHFFFHNQUXZWWUQONNOONJFDABEHJMMPORUVVURPMKKLLIGEGHIJKMNTVWWWTPQRPOMJJMJGFCESXWSPKSZWPPNQPVVQU[ZINGEJLCBVVQOTRRMGAKJ?SUTVVVUVUVWUTUTUQSRQQQRRQQQSSTUVWVYZZYZXWVUTRRPNOLLMMNPQRRQPQONQMLLLLHILJKJGDEEGEGDHGGFHKINTTXWWVTSPNQOONMJDD@BHKMKKJMOQQNMKJGDBDFEDCFFGGGKNRSVTSPLLLMIKIMNPPPSV\^ZLCDHKGAENKRTTX\XE?BKNHEDSILFHO@>JHABEUSUUVWXUVVWVVUTRRRQPRRQROSQQQQUWUUXWYWWWWWUUSPPOMNLMNPRQRSNQNNONMLKJKLKKKJJHGDFFEGGFHGHHJMQTWXYXUSRQQOQQPSKDCACFIJIIGHLNKKIFEA@>=>>AACDEDDHORTVRQMLJLNLIJJNSSTTZ]`YIAEDJKG@HNUQZ\]ZH;>ICDDGKLFKJRF;JD==KSTTUUWWWWUWVUVVVSSQRRPTPQPQNOQRTUUWWXYXXVURSTSONMMKMOPQRRRSONLKLKLJKJIKKLIJIJHEGFIHIIHIIKMQVWYXVUTTQPPPTQOKGBBEHJJHHHIIIJJHE@>:9:=CADHFGCGLPVXVRNOONPTQNPRRTQSSX^`YFCHJKMMKHLRV_fe[D<:;;>EGQRIFIPE@NICCMSSSUUVVWVYVXUVRUVTSRRQQONONNOPPQSTTTWWUVVURSQQPNNNOPPQQSSSOPNILKJMJJIIJLKMKJIIIIHIHGIGFLKMQUYZXYTUTSQQPQPNLFBADFLIIIFIKKLMHC>=<=?@DIKOOPNPQSXXSRSQRRSSTSVWVUUVW\^`\KDHLNNMMOORWZ_c\@8;A86AN[SEKJE@GMQLIMSUTVVTUWWWWVWVRSTRSRQPPNPNOONNOQQUUUTSTTSTSRQQQONOPPQQSTURRONMLKKLIJIJIIJLLJJIKLJIJHIHGIMORVYYYZXUTTRPOPOLJGECFGIKLIJKLJNOLFA>@BGJMNRVUWYYZXTRNPRTWTTVWVVYYZ[^^`[YXNHJOQQMRUR[TNMMQOROT><5APROLUZLCZYUYZRSSSTUWUXVVWUUTUVUTROPOOMOMMOLOPPRQSRRSSRRQOQPPOPOOOPOPQQPRONNLLLMIIIHFIJKJKLLLKLKLJJHIKMOSXYYYXXWUTPPMLLIHFDDEFJJKLLMMNNPNHA?BHMMQTUWX^``ZWQNNRRUWUVUTXX\Z[Yaa]XWYNHKSVWPLSV`SKNURSVOQ:<8?WRNKQ\GB]_TZ\TRSUUTTUTWWXVWTRTSSOOOMMLKLKKMMMNPPRRQNPPOONNPOPOONPMPPQQOQPOPOOOLLKIGFGGJKLMNONMOOKLMMKPPUWXYYVXWURPKJJHIHGGEDFHLKMNNMPPQOJDBIKNSTTVUV[^^\SNLLNRPTTVUWVZ_^XV]ZVRUTCAOUVWMNUU]UPQVUUTQS8<GOSVUQLKIIXUZWSSTSTUUVUUTXVVWTSSSRPPNMNLKJKKKLMNMNNPLMLLLNLLPNQOPONPNNOPPRQOQQPQNMKHGHGIILMOPQQOOOMNMNQQSSWWVXUUUSOJIHGGGHFHFGHFLOPNPPOQQOLHHJLRUUSUSTX\ZZUONLQNONSWTSRT][URTUOSZWGCMSTTRPTZX[UKMMSPPR:>LNZVWQNLIFOUYYSRUTUTTTWTUTUUTUTSSQQQNLKKJIHIKIKLMMMMLKJJJJOMNOMPOPOLLMLMOOQSSSVTOOKJGEFIJLNQPRQSRPPOQPRRTTUURSRPRNLGHDEEHHILIHJJLLNQRQQTQPMJIMPPTUUUUSRTVXZVQLKKLPUYUNIKNQRQONPS_\MKOQZ]^YTUY[YTPMKNORVX_VLPULNWSMO[XWTSSTTUVTVUUUTTTRRRRQPNNMIKIIHIIJIJKLKKIHIGIJLLONONPMNKKJKMNNQSUUTUQPLIFDDHILOQTSSRSSPOQTTUTUTTPRONNLIFFCCDDGJKKKKLMOPSSSQSTSQRPQNRTUUUTSRTSWYWQKHHLPXZTLIHJNPNMLPU]WKKKOV\b`VVZVY^RMJPRN[^_WTIVMMSSQV]ZQQTUTSVVTTTSSVTUTTRRSQOMLIIIFHJHGHKKHLIHHJGIHKJLPNPNNNJJKKILOSUUXYVSOKIHDEGIJNOSTTRQQQRRVVTXUSQQQOMNKJGFFCDDEHKKMLMMMQSVRUUSUQTSRPPRTSUUVSSSUVXRIHKPSVWTOLLPRKKMNTTUOHHHGQY^a\ab^VWNQDHNQZ]YYWKLMXZVWQOYRSWTSUVWVUVVVSSTTRPQONNLMKIHGGJIGIIKIJIGHGFHIILNOPNONLHIHJJMPRTWYYXSPLIFEFGGJKNRQSSQRQSUWWWXUVTROMLLLJKJGECCEJLKLLMNNTTVWVUVSTUUQMOOQTSUUTWSTWWTQOPTRRRPRMNQTLLPORRPLLOMKRTY_^a`XVSURC@IWPU[USRHFV_SXIIUXXVUVVTUWTVUUSTSTTPONOMLKJHHGHIHJLJKJJIFIHHGJKMMLLONMKJHHIKLOSTVZXXTPLJHGGEEJKLNQPROQSTVVWXXVURQOONNNMKKIHEEEFJLKMMKPSUYYYVXVVWUQKMNRVVYUUVWY\][ZYYYSMIKKIHMPORTQONNO[`a[PNLOVUTPZ`c`OOSXPMLWQP@BOQTOTRYZWVWUVVUVRUTUWTRQSRNOOKLJHJHHHJHKIKLLJIIHHIHJJLNLPOONLJJJJMMQRWYZYYURLLHFFGGGJNLMNPPPRVYYWXWWWRRONOPNMNNLHGFGFKJMNONOTUXXXXVWWUTOMLMQX\]XSSU\adb`^[VPHCFHEBDJPTTPLMJQaehcVRKFQUSTaaa]SRSNNPTPVW??KKKIJQXZXWVWVVWVVSVVUTRSSPPONLMKJIHHIKLKLKKMMKJJJIIJLKNMMNNMLKJIKMPQTWZ[XZWURMKIHGGKJKLKKLQPSUVXWXXVSSRPPOQPOPQOMJIHJIKOQQRTSVVXYZXWUVQPKJMRW\\YQRVXadc_ZTRMHFIJFA>CLOPNJMNVafb`TPNMMOSScacZGGON[]TLR[PJF@@BOWZWXVWWVUWUUUTUSRRSQROPNLLJKKIIIMKMMMNOONLNKLKLLLMMMMONLKLMNNQSVYZZYWXTROLKJIJIHJJJJKMPQUVUVWVVVURRPPPQQQPTQQONLNNOSRVSSUVUTTVTSROMNKMOSYWVPNNRY]ZXRPLKKJMLJHEDIJLKMMRT]_\ZONORQPQQ`][[PJJLZ\SJTZUTHB@KVXXZTWWWWVWVVVVUSSTRSQPONKKIIKJILKMNOPONPOOOMKLLLLLONNMNMNMOPQSTWYWZZWVSSNLMJKKKKIIJJIJNPSUUVVUVUUTROPRTRRSTUTSQRORTVWWWTSRSSQTRONPNMMLNRTVTLIIJNPLKNNLOMKKMPRQPQIOPKLLN\`bdUNOPOSSSNNNJXYZWTTUS[UTZSOTSYQOScWWWWVWUUUUUSTTRRROOLLJJJJJKKOMRPRPPPPPOOMLMMMNMMMMNNQPPQTWWWXYYXVXTQOLMLMKMJHIIIKKNPRSQOQSSTTRRQSSRPRSVTXVUUSSTTYXVTRQQOOROOJNKKMKMPOQMHCCFGGDEJOLJNMOOSXVVQMRRKJIL]aecVONSVUPONFIMZY^[QQX__XW^[PSPYZW[h