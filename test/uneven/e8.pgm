P5
256 64
255
KLKLKKLLLJKKKLLLKKLJKKIKKKJJKLJKKKKLKKKJJKKKKLKKKKKKKLKKKLLKLKMLMNNNOPOPPRQQPRQRRRRRQQQQQPPOOONMNMLMLMLMLLMLMMLLLKMLLMKMLKMMLLLMLMMLLLLMKKKLKKKKLKKKKLNMMNOOOPPQQQRRQRQQRRQQQQQQPPPPOOPPONONNLMMNMLKLLLLMMXZVWMLGHHMHKMSPQMT[UVV_X[^WW`^FDBF:;GAJNMPQPZXMLLLLMKLLKKKKKLKKLJKKKKJLKKJKJJKKKKJKKJKKJJKJJKKJLJKJJKKKKKJJLKLLLKKLLLMMNNNNOOOQPQQRRQRRPQRQQQPOOOOONONMLMMMLLLLLLLLMLLKMLKMLLLLMLLLLLLKLMLLMLKKLKLKKKJJKKLMLMMMNOPOOPQQQQQQRPQRRQQQRQPPPQPOPPNPONNNNNNMLLMLLKLRR\XQOOSIJKFIHUWLJLQZYZV[Y]`WVZWHFCH:<GCKPPTSS[VMLLLKLLKKLLKKKLKKLKKLJKKJLKKJKKJKJJJJJJKJJJJJJKJKKLIKIJKKKKKKLKKKKLMLLLMMMOONOOPPPPPQRRQQQRPQPPOOOOONNMMMMMLLMLLLMMLMLMLMLLLLKMLMLLLLLLLLMLLMLMLKLKLJJKKKLKKLLMMNMNONPPRQQQRQPQRQRPQQQQRPPQPPPPNOONOMMNMMLMMLMLMNRV[QT^_LJMGTT[TLORUWYb_a^_bUV[\KGMPJGJFSXQTXVZUMLLMKLLLLKLKLKKKLKKLJKKKKLKKKKKKJKKJJKJJKIKJJJJKKJKJKKKJKKKKLKKJKLLLMLLMMMMNOOPPOOPPPQPQRRQPOOOOOONNOMMNLMLLLLLLLLKLMLMMLLLMMMMKLMMLLLLLLMKKLLLKLLJKLKKKLLKKLMMMNNNONOPQQQQRRPQQQRQPQQPQPPQPOPPOONNNNMMNMLLLLMKLNPX[SVXYOSJMRQZSPMUYV[]ca`_aUT^VGEIMHFEIQRQOOR[SLMKMLLLLLKKKLLKMKKKJJKKKKKKJKJJJKKKJKJJJJKIKKKJJJJJJKJKJKKKKKKLKLLKLLMLLLMNNONNOPPOQPQQPPOPOOOONONMNLLKLMMLLLLMMMLLMMLMLLKMLMMMMLLMMMMMLMLLLLLMLKKKKLJKKKKKKKLMMMONOOOQQQPQRQQQQPQQQQQROQQPPOOOOOONNMMMLLMLLLMLMLDIJTUZ[UUKLPPNMPRUTKRNQYZag]]\XLJIHIG?FRMTVSRUOLLLLLLLLKLLLLLLKKKKKKLKLKKJJKKLKKJKJJJJKJJJJKJJJKJJJJJJKKJKJKJKKLKKLKLLMLMMNONONOOPPQPPPPPOOOONMMNLMMLLLLKKLLLLMMLLLLLMMLLMMMMMLLMMMLLLLLMLLLLKKKKKLJKJKLKKKLMLLNNNONOQPQPRRQQRQQQQPPQQQPPPPPOOOOONMNMMLLLLLLMLLMFIJRY[WYTJRUVMHRSQQMJHP\]^d^`WRLHDGIC=ARRTZUPTRMLMLLLKMLLKLKLKKKKKKJKKKJKKJKKJJJJJJKKJJJJKKIKJKJJKJJJLKKKJJKJKKKKKKKLKMMMMMNNPPNONOOOOOOOONNNNMNLLLLLLLKLLLKJLLLLLLLLMLLMMNMMMMMMMNLLKLLLLKLLKLLKKKKKKJKKLKLLLMMNNOOOPPPQRPQQRQQQQPPPPPPPPONNPOOMNNMMLMMNMKMLMKJGGITSOOTUPWOKCEV`X[RNRP]fabXRVWCCC@B8<>UWNRORTVNLLMKMKLKKLKLKLKLJKKLLKKKKJJKKJJKKJJKJJJJJJJJJJJJJKJKJJJKKKKKKJLJLKKLLKLMMMNMNNNOMOOONONNNMNNMMLLLLLLKKKKKLLLKLLLLLMLLLMMNLLMNNNNLMLMLLLLLLMKKLLKKLLKKKKKKLLMLLMNMNNOOPOPPPQPQQQPQPPPPPQQPOOOMNONNMNNMMLMLMMLMKLOFBHTRKTWZWRMNKKSYUSRMOM\ba^SOUQA?==B;;>SOKRSPSYMLLLMLLLKKKKLKLKJKKKKKKKKKKJKKKJJKKJJJJJJJJLIKJJIKIJKJKJJKKKKKJKLKJJLLLLMLMMMMNNNNNNNONMMMNMMMLLLLLKKJJKKKKKKLKKKKLLMMMMMMMMMMMMMMMMMLLMLLLLLKKLLLKKKLKKKKKKLLLMNNONOOOOPPOQQPQQQQQPQPPPPPOOOONONNNNMMMMMLLLLMLLJJIPVRRKDLOIQRKB88?IKLKIINTMGMQPQTXZIJIHQRJK[_ZXMKMLLMKLLKLKKKKKKKKKKJJKJKKKKJKJJJJJJKKJJKIJKKKJJKKKJJJJKJKKKKKKKKJKKKLLMMMLNMMNNMNNOONLMMMNLLLKMKKJKJIKKKKKKKLLKLMMMMMMMNNNONMNNNMMLMMMMKKLLLLLKJKKKLLLKKLKLLLLLMMMNNOPPOQPQPPPPOPPPPPPPOOPOOONONNMLMMMLMMLLLLKDDHGSXQI@BLJMQMC7<CFCFIKGKNOHOPPTWYYHMILORRR]^]\NLMLLLLLKLKLKLJKKKKKKKLKKJJKKKKJIJJKJJJJJIJJJJKJIIJJJKKJKJKKKJJJKKLKKLKKMLLMMMNMNMMNNNNNLMLLMLLKLKJKJJJKJJKJKKKKLMLMLMMMNMNNNNNNMMNMMNMMLMLKLLLLLMLKKKKKLMLKLMLMMMMNNOOOPOPPPPPQQPPPPPPPOOOOONNOONMMNLNMMMMLMLLJ<CHFLPTRMOJKQNDD:85:CBCJEGOKIJ?@X\YVLLIJHIOS]]ZZNLLLLMLMKJKLKJKLKKKKKKKKJLJKJKJIJKJJJKJJIIJJJKJJIIJJIJJLKJJJJIKJKKKKKLKLLLLLLMNNMMNMMMMLLLLLLJJKJJJJJIKJJJJKKJKLKLLMMNNMNNNONNONMONMMNLMMMLKLLJLKLKLLJKKLLKLLLLMMMNNNOPOOPPPOPPPPPPPQOOOPPOOONNNMNNMLLMLMMMMLLLKB@FIOPVUKMJCIMEE@785BEBFFJOKJE>E[VTRIMIQPMPRWZ\[NLLLMKLMLKLKLKKLJLKKKJJKKKJKKIJJKKJKJIIIKKIJJJJIKJIJJKKKJJJJJKKKLKJLLKKKMLLMLLMLMMMLLLLLLMLKLJKIJJIJJJJIJIJJJJLKKLLKLMMNMOONNNNNMNNMNNMLMLLLLKLLKKLLKKKMLLLLLMMMNMMNNNMNNNNPOOOOOPPOPPOOOONOOONNMNMMMLMLLLLMMMMKGGHHOQYUGCIIMTPP@<69D?FEMQNSMEEHXRJLKMKT]ZURNEOPLMKMMMLLLKKKKLKKKKKKKKJKKKJIJJJKKKJKJKKJIJJJJIIJJJJJIJJKIKJJJJKKJJJKJKLLLMLMLMLLNLMMLKLLKKKKJJJIIIJIIJHJIIJJJKKKLLLLLMNNNMNNNONNONNMMMNKLMLMMLLLKMLKLKKLKLLLKLMNMMMNMNNNOOOPOOOOOPPOOOOOOPOONNNNNNLMLLLLLLLLLMKLECIKUX^WLDLHPUTQ<A;:ACDHPPMPIKIHVRMMNIJQZZWSLIGJKKMLKMKLKKLLKKKLKKKKKJKJKKJJJKJJJIKKJJJIIJJJJIIIJJJIIJJJKJJKJJJJKJKKKKKLKLLLLKLLLLLLLLKLLKKJKJJIIHIJIJIHIIIJJKKKLLKLMMNNMNPONOPONMNNMMMMMMMLLLLLKKLLKKKLLLLMLMLMNNMNNOMNNNONNOONNOOOOOONONONNONNNNLMMMLMMLMLMLLLJMQMQX[VMKMOPYQPEC?AED>DMPXUFCIKPSURHKHK[Y\ULKOPLKLLLMLLLLKJMKJKLKKJJKJJJKKJKKJJIIIJJIIIIJJJJJJJJJJJIKJJJIKKJJJKLLKKLKKLKLLKLLLKLLKKLKJJKKJJJIIJHIIHIIIHJJHJIKKKLLLMMMMONOOONOOONONMNNNNMMKLLKKLKLLKLLLLLMLMMMMLMNMNMMONNNNNNNNOONOONONONNNNNMNMMNMMLLMLMLLLMLLMMQRKQZ^XKLGMUYQUD>CDHCB@OP[YEHLOMKPLJFBHT\[RIIROLLMLLLLLKKLLJKKKKKJKKJJKKJLKJJKJJIJJJJJJIIIIIJJJIJJIIJJJJKJKJKJKJKKKKKJLLLKKKKKKLKKLKLKJJKJJIJIIJIIHIIHIIIHJJJKKKKLMMMMNMNOOOONONNONMMNNMMLLLLKLKLKLKKMLMMLMMMMMMNONMNMNNNONMNNMNNNONNMONMOMONNNNMMNMLNLLLLLMMLNV^XWIEOK;=6=LPNHD?HMQLHBCCHJLPGJECA973/4KIGAGLMMKLLLMLLLJLLLLLKKKKKJKKJKJJIKKJJKKJKJJJJJIKIIJIJJIIJIJHKJJIIJJIKJIKJKJLJKKKKKKKLMKKKLJKKKJJJJJIJJHHHHIIIHJIIJJJJKKKLMNNNNOONOPOPOOOONNNMMMLLLLLLKLKLLLLKLLMLMLMMMMMMNNNMNMNNMNNNNNNONNMMONNNNNMNMNMNMMLLLMLLLLLMNZ_]\HIMG>=69JNFFEBGFMMEACCIHQROK>>@92652CEG?EMLNLKLLLKLLLKKKKLKLKKKKJKJKKJKJKJIJIJJJJJJIIJIIIIJJJJJJKJJJJJJJJJJKJKKJKKLKLKKMKLKKKLLKIKJIKJIJJIHHIIHHIIHHIIJIJKKKLKLLLMNMOONOOOOOONONMMNLLMMLLKMLLKLLLLKLLMLMMMNNNMMMMNMNNMMMMLNMNMNNMMMMMNMNNMNMMMLMMLMLLMMKLMLObcWRROSSD;18DHGAGFAFHBB?EGHDJLSM5955479:PQJHCDGKLKKLLMMLLLLKJKLLKJKKKKKJKJJKJJIJIJJJIJJIJIJIJIIJIKJJJJJJKJIJKJJKJJJIKJKKKKLLLJLKLLKJKJLJKJJIIJIIHGHGHHIHHIIJJJJKKLKMLNNONOOOONOPOOOOMNMNMMMMLLLKLJLLKLLLMMMMNMNMNNNNNMMMLMMNMMMLMLLLMMMMMMNMNMLNOMLNMLMMMLLLLMJO`aUPSSSLC<45?EHDCDCBJJBEMGFFKHLL898526<@INNKDIKMLLLLLLMLKLLLKKKLLLKKKJKKKJJIIKJJJKJIJJJJIIJIIJJJKJJJJJJJKJJJJJJIJKKKKKKKKKKKLKJKKKKKJIJJJJIIIJIIIGHHHHIHIIIJIHKJKKMMMMMNNOPQPPONOPNONNLMMMLKLLLLKJLKLLLLMMMMMMMNNNMMMNMMMMLMMLMMMMLMMMMLMMMMMMMLMMMLLLMLLMMKLKLMYYNNJJMICD@=>BFFOOHKPPNNKDIBGJHE@?;</.69ACGIVTXYMLMLLJLLLJKKKLKKKKKJJJJJKJIJJJIJIIIJIJJJJJIJJJJJJJKIJIJJIJJJJIJKJKJJLJKKKKJKKKKJKLKKJKJJKJJJIIIHIHHHHHIHGIIHIHJKLLLMMMNOONOOPOOONONNNMNMMMKLKLKKMLKLLLLLMMMMNMNONNNONNMMMMLLLLMLLLLLLMLLLMLLMMMNLMMLMLLLLLLLMLLMVTLOQLKMEA<?G?AGLMLIINIFIIKBIOFE>C<=0468=>DJTUUULLLKLLLMLJJKKJKKLKJJKKJJJKJJKJJJJJKJJJJJIJIIJJIIJIJIJJIIJJJJJJKJJLJKKKKKKKKKKKKKKJKKKIKJJJJJJJIHIHIIGHIHIHIIIIJJKKKLMMMONNOOOOOOONNNNMLLMLLLLLLLLLKLLLMLMMMMNNNMNNONMNMMMNLMLLKLLLKLLLLLLLMKLLLMMMMLMLMMLMLLLLLNY]YWJOQQD;FD@B<AHGHLJNJJNOD?FLIE68>>5/66JLFGKHUXMLLLLLLLKKKJKKKLKJKKJJJJJKKJKJJKIJIJJIJIIIIJJJIJJJJJJJIIJIIKJJJKKKKJJKKJJKKKKKKJJJKJKIJJJJJJIIIIIIIIHHHHHHHIJJJJJLLLLMMNOOOPNPOOOOOONNNMMMLLKLLKLLLKLLMLLMMNMNNONNNMNMNNMLLLMKLLKKLKJKLKKKKLLKLMKMLMLKLLLLMLLLLNYXXUGNWOBCCJFFEDEEIMLQOIIJDAFIKL?>DH8189LSJEKKUWMLKLLLLLLKKKJKKKKJKJLJJIKKJJJJJJIJJIJJIJJIHIKIJJJJJIIJJKJJKKJKJJJKKJKKJKKJKJJKKKKJKLJJKJIJIIJIJIIHHIGIIIIHIIIIJJJKLLMNNNONNOOPOOOOONMMMNMLLLKKLKLKLLLMLMMMMNNMNMNOONNNNMMLKLLLLKLJKKKJKLLKLKKLKKLLLLLLLLKLMLLMMNTPRQDBJLCJRMQXPOJOXQOUTRMIPLPSOL]X`^LPRKELHHGEEIKLLMLLMKLLKKLKKKKJJKJJKKIKJIJJJJJJKJIJJIIJJJJIIIHJHIIJJIJJKJJKJJKKJKKKJJKKJKKKJKJJJJJKKKJJIJIIJJIIHHIHHHIIIIIIJJJKLLLMONNNNOOPOOOONNNMNMLMMLKKLLKKKKKLLLMLNMMNOONNNONNNNLMLLJKKKKKKKKKKKKJKLKKKLKLKLKLLKLKLKLLLNTUTPHGDEBCNNVXMNLRTPUYUXNLLSUPKSa\ddWSQLFHOIGIEHLLKLLLLLKLKKKKKKKKJKKKJKJKIKJJJKJJIJIJIIJJJIIIJJJJJIIKJJIJJJKJKKKKKKKJKKKKKLJKKKKJJKJJJKKJJKJJJJIHIIIHHHIIIIIIJJKKKKLNMNNONOOOPOONONMONMLLLLMLLKMKLKKLLLMMMMNNNMNOMONNMLLLLKKKKJJJJJJJJKJKKJJKKLKKLKLMLLMLLLMMLMPSXRGE?E?@JMQRVWOOTO_\Z^LJPTLNKQ^]ZXV\X]WOTQEGAHLKLLLLLMKKLKKKKKKJJKKKJJKJJKJJJIJIJJIJJJIJKJJJJJJJJJJJJJIJKJJJKJJJKKKJKKKJKJJJJKJKKIKIJJJJJJIIJIIIIIHIHIIHIIIIJJJKKKLMMMMNNONOOOONONNMNLLLMLLLMLKKMKKLMMMMMNMMONONOONNMMMLLKJKJJJKJIJHIJJKJJKKJKLKLKKLLLKLLLLMLMTRXQIFDACCIGWVTQSOVTZ[_\RLOSRNJKa\[[[[\[SUTRIGAIMMLMLLLLKLLKJKJKKKKJKJJJKKJJJJJJJJJIIIKJJIIJJJKJIIJJJJJJJJJILJLKLJKJKJKJKKJJJJJJKJKKKJKJJJJJJKJJIIIHHIIHHHHHIIJJJJKLLMMMNONNNNONOOONNMMMLMKMLLKLLLLKLLMMMMMMMNONONOOMMMMMLLKKKIIJHJIJIIJIJJJJJKJKKLJLKLLKLLMKLLLLJLFBCIFRXJIRVGG]abbSQXUTMZVVROLXVVW^WTRDBC@HH@BKLLLLLKMKKLKKKKKKJLLJKKKKJJKJIJJJJJKIJJJIJIJJJIJJIJJJJJKKJKJJKKJJJJJJJKKJLKJJJJIKJJJKKJJJJKJJJIIIIIIJIIHHHHIIIIIJJKLLLLLMNNNNNOOONONNNNMMLMLLLLLLLKLLLLMMMMNNONOPNOOMNNMMMLLKKIJIJIHIIIIIIJJIJJJJJJJKJKLKLKLLMMLMFJHGFCGW[PRQSIO_Y^cRRWOSQYWWQPQXXRR\VURA?ABFF><KLKLMLLLLKKJKLKLKJKJLKKKJJIJJIJJKJIJIJJIIJJJIJIKKJJKJJJJKKIJJJJJKJKLJKKKKJKJJJJIKJJJKIJJJJJJJJJJIIIJIHIHHIJHIIJIJJJKKKMMMNNNMMNNOOMNMLMMNLMMLLKKLLKLLMMLMMNNNNNOONNMNNOMMMKLKKJIJJHHHIHHIIHIIIIJJKKKKLKKKLLKLKLLBDNIIMIIJQVPMOOS[V`bVTTSYXORV[URRRQRUX`dA;AB?;E@JLLLLKMMKLLKKKLJKKJKJKKJJKIIKJIJJJJJJIJJJJJIIJKJJKJKJJIJJKKKJIJKKKJKKKJJKJJKIJJJJJKJJJJJKIJJKKJJIIIIJIHHIIIIHHJIJJKJKKLLMLMMNOOMNNNONMMMLMMLMKKLLLLMLMMMMNMNMONOONNNMNNNMLKKKKJIJHIIIHIHIIIHIIIIJKJKKKKKKKLLLKLKEJNOPKILMLURELQMSY_[MKORTSUQZ[[RQPSRW\adE?AC@?FAJLLMLMKKLKKLKKLJMJLJJJKKKJJKJJJJKJJJJIIIJJJKJJIJJKIJJJJJJJKJJJKKKKKJJIJJJJJJKKJIKJJJIJJJIKJJJIKKJIIIHIIJIHIIHJIIIJKJKKLLMNMNMLNMNONNMMMMMMLMLMMLLLMMMLMMLNNNONNNNNNOONMNMLLKKJJJJIHIIGHIGIIIIIIJJJKJKKKKKKKKLLKK>DKMPNNGJHTQEIDFHHKK@?>=PVVWc`bcXZ[VPRXWUQYXVQPNLLKLLMMLLLKKKKKKJJKJKKJKJKKJKJKJIJJJIJJIJJJIIJJJJJKJJKJKKJJKJJJKJKJKJKKJKKKKJJJJJJJIJJJJKKJJJKJIIIJIIJHIIHIIIHHJIIIJJJLKLLMMLMNNOMMMMMMMLMLLLLMLMLMLMMMMNMNNOOOONMNMNNMMMMMKKKJIIGGHIIHHHHHIIHHJIJJJKJKKJKKLKLMKAFJMLNKHFJVOHEAEAJMGBD:APPVSbaea[\XTTSSUYSWYUXRSNLLLMMLLKLKKKJKKKKKJJKKLJKJKKJKJIIJJJJJKJIJIJIJJJJJJKKJJJJKJIJJKJJJKKKKKKJKIJJJJIHJKKJIJJJJJJKJJIHJIIIIHIHHHHIIHIIIIJKKKKLLLMMMMMMMMMMMLMMLMLLMMLMLMNMNNNNNNOOOOPOOONNNMLLLKJJJKIIHIHHHHHHHHHIIJIJJJJKKJKKJKLLMKC?=DQSQLNMRM=??AFMINAD>@LOUV`b`_^X][\W\[bbZVZRSPLKKMLLLLKKLKLKKKKLJKKKKKKJIJKJJJKJIJJIJKIIIJJKJIJJJKJKKJJJKJKJJKKKKJKKKJJKJJKJJJJJIKJJJKJJJJKKJJJKIJIIHHIHGHHHHHIJJJIJKKKLLLLMMMMLNMMMNMMNMLLMLNLLMLMMNONMNNOOOOOPNNNNNLLLKKKJJJIJIIIIIHHGHHGHIHIIHKJJKKJLLKMKKJAGB?NPINLNMN<>ABIMJKEHAGPVVVfcedZ]_`_^YZabWYZVUPLLLKLLLLLLKKKKMKKKLLLIJKJKKJKJIKIIJJJJJJJJJIJJIKIJKJKKJKJKJKKJKKKKJKKKKJKLKJKJJKIIKJKJIKJJJJLJJKJIJIJIIHIJHHHHGHHHHIKHIKKLKKKLLLMLMMLMMMMMMMMMMMMMNMMMMMNNOOOOOOONONNNNMLMKLLKKJJIIIIHHHHHGHHHHHIIIJKJJJLKKLLLLLJOMKHKGFLQLRNIOLKKJKJJ>F^]YZcc^[]_^Z^`UXUV^bbaURLLLMLLMLLKKKKKLKKLLKLKKJJJJKJJJJJJJJJKKJJJIJIJJJJJJJJJJJJKJKJLLKJKKKJKKKJKJJKJJJJJJIJJKKJIKJJKKJIJJJJIJHHIIHIHIHIIIIIIIIJJKKKKLKLLLLMMMLLNMMMLLMNMMMNNMNNNNNNOOONNNNOMNLLLKLKLJJKJJHHHHHHHGHHHGIJJIJJJKJLLLKKLLKIOLJGGIEIMKONHMSPLFINMFD_b_ZbcY[`b]XX[YY\]abbaYPMLLMLLLLLLKLLKKLKKKJKKKKKKKJJJJJKIKJJJJJJIJIJJJJKJJJJKKJJKKKJJKJJKKIKKKKKJKKKJKJJKKKIJJKKKKKKKKJKKJJIJIIJIHHHIHHHIGIHIIJJKJKKKMKMKLMLMLMMLMMMMNLNMMLNNMNONNNMNNOONONNMMLLLLLKKKKJJIJIHHHHHIIGHHHHIJJJJJKKKKKKLLLLJIGGFGJGDHMJLLMNKOOMLIKXXb_VYVWbd^`b_UVTUPY^c[TLLLLMLLLLKKKJKKLJKKKKLKKJKKJKKJJKKJIKIKIJKJKKJJJJJKJJKKKKJKJKKJKJKKKLKKLJKJKKKJJJJJJJKJKKKKJJKKJJJIJJJIIIHHHHGHHHHHHHHIJIJJJKKKLKLLLKMMLLMMMMMMMNNOMNONNNOONMONONOONMMNMNLLLLJKKJIIJJIIIHHHIIIGHIIIJIJJKKKLKMKLKHDCEJFDJ@AGKJOLIKLIGCENJVZ\]TRV^dd]YZ[UTTTOY]aXSLLKKLLLLLKLKKLLLKKKKLKJJJJKJKJJKKKJIJJJIJJJKIJJIJJKJJJKJKJKKJLKJKKLKKIKKJKKJKKJKKJKJKKKJKKKKKKJKKJIIJJHIIIHHHHGIHHHHHIIIIJJJJKJLLKLLLLLLLMMMMLNMMMMNNNNNONOONNOOOOMNNMMNLLMLLLKJJJJJIIIIIIIIIHHIJIJJIJJJJKJKKLLMVNHKKMKPQKVYebVXIBMK;<;=YYVWLLTVRPOL@@CJORY`d]XWMLMLMLLLKKLKLKKKLLKLJKJKKKKKJKJKJKJJJJKIJJIJJKKJKJJJKJKJJJJJLKKKJKKKKLKLKKKKKJJJKJKJKJKKLKKLJKKLKJJKJKIIHHHHHHHIGHHHHHIHIIIIJJKKKLLKKLMLLMLLLMMMNMNMMNNNMNONOONNNMNLMMMLLLLLLLLLKKKKIJJJHIHIHIIIIIJJKJKKJKLKKLLLSQLQFFJQSMP[hfWVKCIJ:;9=RYYUMLU\TNLJBCEIRS\Y`\XRMMLLLMKLLKKLKKLLLLJKKKKJKJJKJJJIJJIKJJIJIKIJKJJJJKJKKKKKJKLJKJKLKKLKKKLKKJJJKKKJKKKKLKKLKJKLLLLKJJKJJKIIIIIIHIHHGGHHHHIIIHJJJJJJKKKKKLLLLLMNMMMMNMMNMNOMONNNNMOOMNNMMMLMLLLMLKLKKJLKKJJJJIIJIJIIIIKKJJKJKKKLKKMLTTQQQQNMUX\]^cc\OKF@7;9>\`WZVQUWOSRMDJ@ETTYX\U\WNLLMLLKKKKLKKKKJKKKKKKKKKKKJKJJKJKJKJJKJJKJKJKJKJKJJJKKLKKJKKKJKJKLKKKKKKKLLKKKLJKLKKLKLLLKKKLLKLJKJJKJJIIJHHIIHIGHHHHIHHIIJJJKJKKKLKKLMLMMMNMMMMNNNNONMONONOMNNONMNMMMMMLLKKKKLJKJKJKKJJJIIJHHJJJJJJKJJKKJLLKLKNTPRRUNNORXZaaf[MKFC:7=:Y]WZVSSRNRMNHG@IUTXZTX^WMLLLKKMLLKLLLJLKKLKKKKKKJJKJKKKJJKKKJJKKKKIKJJKKKLKKKJKLKJKKJJJKKKLKLKKJKKJKKKKLJKLKLLKLLLLLMKLLKKLLKKJJJIIHIHHHHGGGHGHIIHHJJIJJKLLLKLLLLMLMLMNMMNNNMMOONMNMMMMNMMLLMLLLLLLLLMLKKKLLKKJJJJIJJJIJJJJIJJKKKLKKLLKMSSKIOQTWMSOUYUZXFC@<7987X^YYPPbbQNNRQRMORUYUKMVPLLLLLLLLKLLKKKLLLKLKLKKJJLLKKKKJJJKJJJJKJKJKIKJJJKJJKKKKJKJKLJKKKKLKKKKLKLLKLJLLKJLKLLLKMLLMMLMLLLLLJJKJJJJIIIHHGHGHHHHHIHHIIJJJKKKKKKKLMLLMLMMNMNNNNNMNMMOMMNMMMMMMNMLMLLLLMLKLLKKLKKKJJJKKJJJKJJKKJJKKLKLKMLKMQRKLLLMUSRRNVVZSADDB<@<?bc\^QQ]\LKRNSRTRTUY\ONUNLLKMKLLMLLLLKMKKLKLKKKJJKJKKKKKKJJKIKIJJJJKIJKKJKJKJJKJKKLKKKKKLKKLLLLKKKLKLLKLLKKLLKMMMMMMMMMMLMLLLKKKKJIIIIHHIHIHHIHIHIIIIIIJJKJLKKKKLLKLNNMMMMMNMMNNNMMMMMMMMMMMMLMLMLLLLMMLLLKLKKLKKKJKKKJJJJJKJJKKKMLKLLLLLMKILXXSWSRXYQRQTNIHE:<>DZ]\^QOZ[VSXUIONQQX^`JLQRMLLLLLKLMLKKLKKLMLLKKKKKLKKKJKJKKKKKKJJKKJJKKKKJJKKKKLKKKKJKKLLKLLKMKJLLLLLLLLKKLKMLMMMMNMNMMMMMMLMMKKLKJJJIIIHHHHIIHHHIIIHJJJJJKKKKKKLLMMMLMMMMMNMNMNMNNNNMMMMMLLMMMMMMLKLLLLLLMLLLKLLKKKKKKJJJKJKJKKKLKKKKLLLLJIFJYZWRSSTYNKVVMEJG8:<>Za^^RTZ\VWVUGLPSNO_`KLNPLLLLLKKLKLLKLKLKLLKJKJKKKKKKLKKKJJKKJJJJJIKKKJKKJJJKKJLLKLKKLKLLLKKJLLKLMMMMLLLMLMMLLMNMMNNMNNOMNLMNLLKKJJJJKIJIHHHHHHHJIIIIJJIIKKKKLLKLKLMLMMMMMMLNNMNMMNNNNMMMMMLLLLLMLLMLMLLLLLKLLKKKKKLKKKKJKKKKKKKKLKKKLKKLHHOWOVQQUUNPWV\ZQME>>>JIWW\`WYMHFF>ECADHFMTTMSOSMMLKLMLLLLKKLLKLKLKKKKKKKKLKJKJKKJJJKKKKJJKJKKKLKKJKKLKKKKJKKKLKLKKLLKMLLLLKMLLMLNNNNMNMNNNNNNONNMMNMKLKKJJJJIJIHIHIHIHHIJJJJIKJLKKKKLLLMLMNMMLMMMMMMMMNMMLLMMLNMMMNLMMLMLMMMLMLLLMMMLMLLLLKKKLJKJKKKLLLKKLLLKLLOHQPNRSXYUNPXW[WJFEB?DMORSY\SUMF@A>B=A?DDKNPQTSUMLLLLKKLLKKLKLLKKKLLLLKLKLKLJKJJLLKKJJKKJJKKKKIKKKKJJKKKKKKKKKLJLLKMLLLLLKLLLMLLMMMNNONNONNNONOOONNMLMMMKKLJJKKIIJIHHIJIJIJIJJJKLKKKLLLLLLMLMLLNNMMMLLMMMLMMMMLMLMMMMMMMMMMMMMMMMMMMMLMLLLKLLLLLLKKKKKLLKLLLLLLLTVLLVYabXQROTS^ZAA::@HFAZ\QTQPPKCBDGHGGEFHHJHJQOLLKLLKKLKLMLLLKKKKLKKKKLKJKKJKKKKKKJKJKJKKJJJJKKKJJKLJKKKKKKMLLLLLMKLLLLKLMLMMMMMMNONONOOOPOOOOONNNMMNLLLKKJKJJJJJJIIIJIJJJJJJKKJKKKKLKKLLMMMMNMMLMMMLLMMLMMMLMMMLMMLMNMNMMMMLMNMMMLMNLMMMLMLKLLLLLKLLLLLMLLLLKMZYOMRYd\TQJLSPZ^BD@?EIG?T[UYTTWSADHBHHHEIHKICCLOLLMKLLLKLLLLLLLLKLKLKJKKKKLKKKLKKKKJKKKKKKKJJJJJKKKKKKKJLLKLLLKKLKLLMLLLKMLMNMMNNNNOONPPPOOOOPOOPNONONMMMLLLKKKJJJIJIJJIIJIJKJJLKKLLLLLKMLMMMMMMMLMLMLLMNLMMLLMMLMLNMMMMMLMMMMMMNNNMMMMMLLMLMMMLMLLLMLLLLLMLLLKOVTRP[[][ZXVXWX\XNUULIFFBR^_`[]b\E??>HHGKILRQOQPQNLLLLLMLKLKLKLLKKKLLKKLKKKLKKJKKKJJJKKKKKJJKKKKKKJJKLKKKLLKLKLKLMKLLKLLLLMLNMNNNNONOOPOOPPPPPPPOOPOMNMNNLLLKKKJJJJJJIJIJIJJJKJKJJKKKLMLLKLMMMLLLLLKMLMMLLLLMLMLMLMMMMNMNMMONNMNNNNNNMNNNMMMLMMMLMLLLMLLLLLLMLLLLTYUTXVX[YVZW[]a]NORRJIIEWW]a\\eeE8@@IJNINLMKOQXTLMLLLLMMKKLMMKLLLKLKKLKKKKKKKJKKKKKKJJJKKKLKKKKKKJKKKKLKKKKLLKKKLLKLLLLLMLNMMNNNOOOOPPQPPPQQQPPPPPPONOMNMLLLLKKKJJKKKJJJIKJJJJKKKKKKLLLKLMMMMMLLLMLMMMLKLLMLLLLMNMMNNNNMNNMONNNONONNMNMNNONNNLMMLMMLMLLLLMLMLLLMZWWYZ]a_WNNSW]bZIDMQKOEHZYUWd```A>;;OPPNMIMMSTZSMLLLLLLMLKLLLLLMLLKLLKLKKKJKKKKKKLLJJKKKKKJJKKJJLKKLJKKJKLLKKLLKLKLLLMMMLMNMONNNOOPOPQQRQRQQQPPPPPOONONNMMLLMLKLLKKKJJJKLJKKKKJKKKLLLLKLLKLLLMMMLMLLMLLLLLKKLLMMMMMMMMONONONOONONONONOOMONNNMNMMNMMMMMMLLLLLLLLMQSX[]YZ^YTKJVZ\[GJPMLPDD[ZRU^c_XCB9<PTPPEILJRQXSLLMLLLLLLMMKKLLLKLKLKKKLKKKLKLKKKKKKJJKKJKKKKKLJKKKKKKKKLKKKLLKKKLLLLMMMMMMMPNOPNPPPPQQQQRRQQQQPPPOPONNNONMMLKMLKKKKJKKKKKKKKKKKLLMLKLLLLMLMLMLLLKLLLLKLKLLLLLMMMNMMMNONNOOOPPNOPOONNOOPPOOOMMNNMMNNMMMMLLLLMKLMPPRUNOKHKFAAILIJKMNMQRJM[_[XUVRWIIFE?BBD:?86?AECKLLKLLLKLMLLKLLLLLKKLKJLKKKKKKKKKLKKJKKJKKKJKKKKKJLLKKJKKKKKLKLLLKLLLLLMMNNNONNOOOPRQQRQRRRRQQQQPPPPONNNMNNNMMMKLLLLLKKKKKKLLKKLKLLLKLLMLLMLLLLLLLLLLKLLLLKLLKMMMMNNNPOOOONNOPPPOOOPOPPONPNOONNNNNNNMNMLNLMMLMLMXWRWNJFGNJACLFDFNPLKMKHPW_T\[WUTMGCBCFB@8771AA>CKLLKLLKLLLKLLKMKLKKKKKKLLLKLKKKJKJKKKJKJKKJIKKKJLKKJLJLKJKJKLKKLMLLLLLMLMNNNNOOPPQQQQRQSSQSQRQRPQQPPPOONOMMMLLMLLKKLKLKKKJLKKKKLLLLKLLLMMMMKLLLKMLLLKLLLLLKLLLMMNMOOOOOOPPPPPOPOOPPPPPPPOOOOOOOONMMMMMMLMLLKLLLNW\ZSHJSUNNDBRKHIBCNOII@DY]T[UV\[TSGFEHHI;;<:DC:@JLKLMLLMKLKLLLKLLKKLJLLKKKLJKKLKKKKKJKJKJKKKKKKKJKKLJJKKKKKKJLLLKLLLMLMNMMMOOOPPPPQQRSRRRRRQRRQRQQPPONNOMLMMMLLMLLKKLKKKKLLLKLMKKLLKLLLLMLLLMLLLLLMLKKLKLKLLLMLMNNNOPOOOPPOQPPPPPPPPPPPQOOPONONOONNMMNMNMNLLLLLLTXYTJKVQRLDGMMFDIISPIJHD]]SSTZ\XPLCCAGIK<5?BC?>?KLLMKKLMLLMMLLKKKLKKLLLKKJLLKKKKKJJKKKKJKJJKKKKKJJJKLLJKKKKLKKLLLKKLNLMMNLNNOPPPQQQQQQRRSSRRRQRQQQPPPNOOMNMMMMMLMLLLKLLKLLLKLLKLKLLLLLLLLMLKLLLKLMLLLKJKKLKLKLMLNMMNOOPPPQPQPPQPQPQPPPQPOPPPPOOOONNNNNMMMMMLMLLMNJQP_YUYQJLOHEJHYSZYTMOQTTNMX\_WBAEDADBD=6@B95/6HLKLKKLLLKKLLLLLJLKKJLKKLKKLKJKKKJJJKJJKKJLKJKJJKJKLKKKKKJKJLKJKJLLLLLMNMMNOPOQOPPQQRRRSQRRRQQQQOQPOONMOMMNNNMNMLLLLLLKLLKLLKMLKLLKMKMLLLLMLLKLLKKLKKLJJKLKKKLMNLNMNOOQPPPPQQRQQQOPPQPPPQPOOOOOOPNNOOMMMMMMLLLLMPJLLXXXWMINJ<AFN[UYZOQPTSUQOY^]UD@EBAB?<65>>>80;ILLLMLLMKLLLLLLLKLLLKLLKKKJJJKLKKKKJKJKJKKJJJLJKJKKKLJKKKLKKKKKLKKKKLMLNMNNNOOPPQRQPRQRSSRQQQQRPPQPOOONOMNLMMMMLLMLLLLLLLLLLKKLLLLLMLLMLLLMKLLMLLLKKKKLJLKKLKLLMMNNOOPQPQPQPQRRPPRQQQQQQPPPOQPPOOOONNMMMMMLLLMLMNHGBW\OMHFLN>CCL[ZWRQNHFWSVT\[\\G>;A@@?7:=;79@7;JKLMLLMKLLLLKLKKLLLKJLLKJLKLJKLKKKJKKKJKJKJKJKJKKJKKKKJJKKJJKJKLLLMLKLMMMNNMMOPPPQPQRRRRRRRRQPQPPPOONOOOMMMMMMLLLMMMLMMLLLLLLLLLLKLMMMLLMMLMKMLKKLKLLLLKKKKLLKMMMNNOOPQPPPRQQQRQRRQQPPPPPQRQOPOPOONONNMMMMMMLLMLNJHFZ[UOGGKH>CAH\_TQQJHHVSX[\W^YDC>?8<<8<B:4:?9<JLLLLLLL