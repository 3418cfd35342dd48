P5
256 64
255
SRRSQSRRRRRRRRRQQPOPOONNPPPQQQRSSTTSUTUVUVVVVUTSRPPONOPOOPPRQQSRSSTTUWYZ\]^__``a```_^]\ZZXVVVTTTSSSSRQRRRRRQQQRRRQQQQPQRRSRRRRSRRRRSRRRSRSRQQQPPONONNQQRTVWZZ[]]]^^^][YYXWWWWWWXYZ[[\\ZZYWVUUSSSRSSSSSTSTTSTUUTUUTTUTTTUSTUUTTUTUTTTTTSSSRSRRSSSRRRQRRQRQRQRQQRRRRRQRQPPQPPQQPPPPOPPPPQQQQQQRSSSSTTSTUVUUVUVUVTRQQOOONOOPOPQRRRRRSTTVXXY[]^__``_`_``_]\ZXWVUTTRRRSRQQRQRQRRRRRRQQQPQOPPPQQQQRRRRRRRRRRRRRRRRQQPPNNONOPQSUWYYZ\]^^^]]\[ZXXWVVVVWWYYZ[ZXYYXWUUUTTSRSSTSTTTTTSTSTTTTUUUUTUTUUTTTUUTTTUTTTSRTSTSSRTRRRQRRSRRRQSRRQRRRRRRQSQOOOOONOPOOOQPPQRRRSSUTTTTTTSTSSSTTTTUTTSSQPONNONOOQQQQQQRRSTSUWYZ\]^^```_`_^__]][ZWUUSRQPRQQQQQQPQRQRRQQRQQPOPOOPPPQQRRRSRRRRSSRRRRRQRPOONNNOPPQSTVWY[[\]^^^[]ZZXVVUVUUWWYYYYZZYXWVVUTTTSTSSSSTTSSTSSTTTTTTUUTTUSTUTTUTTTTUTTSRSRSSSSSRRRRSRRRRQRQRRRRRRRQRSQQPPPNNNNNNOOOPOPQRRSTUTUUTUSTTSRRRRSSRTTTSSQPOONNNNNOQPPPQRRRRSTUVXY[\]^_^___^^^]\ZYWVTRQQPPPQPPQRPPQQQRSRSQQQQOONNOOPRQQRRRRRSRRRSSRRRRQQOOONNNNORSUUWYY[\]\]]]\[ZXWVUTUUVVWXWXYXXYVVUTUTTTSSSSSSRTTUSTTTTTTTTTTTTTTUTSUSTSUTTSTSTSSSSSRRRRQRRRRQRRRQRQRQRRQRQQQPOONNMNLMOOPPQQRRRSTTVVUTUTTSRPQQQRRRRTSSRQOPNMNLMNNPPPQQRSRTSTUVXYZ\]]]^]]]]]\\[YWVTSQPPOOPQPQRQQRQRQRRRRQQQOPOPOOOQPQRQSQRSSRRSRRRTSQQPPNOONNNOQRTUWYY[[\\\\[[ZYXWVVVTUVVXWXXXXVWVVUUTUSSSRTSTSSUSTSSTSTSSUTUSTTSTSTTTTUTTTRUTSTRRRRSRRQRQRRRRRRRRQRSRQRRQRRPPPOONMMLMLLNNNPPRQRSUTUUUVVUSRRQPPPPPQRSSQQPPNMMMMNNONOPRQRRSSSTUVWXYZZ\\\\\Z\[[ZZWVURRPNNONOPOQPRQQQRQRSRSRQQPPPOPPQQQQRRRQRRRRRRRSRRRQROOONNMNONPRRTUVWYZZ[[[[ZZZXXWUUVVVVVWWVWWVVUUTSTUSTTSSSTSSSUSSTUTTSTSSSTUTTTTTSSSTSTSSTTSSRSSSRSRRRRRQSRQRRRRRRRRRRRQQPPPONMMKKLLMMNOOQRQQTTUUUUVTSSQPNOONOPQRRQPQPNLMLKMMNNOPQQRRRSRSSUUVWXYYZZZZZZZYXXWVTSQPONMNNOOPRSRRRQRQSSSSSRRSSQOQQQRQRQRRRSRSRRRSRRRQQQPNONNMNNNPPRSTVWWWY[ZZZZZYYWWUVVVVVVVVVVWUUTSSTSRSQRSRSSSSTSSSTSTTTTTSTTTTTSSTSTTTSSTSSSSRRTSRSRRRRRRRQRRRRRRSQSRQSRRQPQOONNMLKKLMNNOPPPQRSSSUTUSSRQQNONMNMNOPPQPOOMMMJKKLMNOPOPRQQRTRSTTUVWXXYYYXXWWVVUTTSQPNNMLMNNPQRRRSSSRRRSRSSRTRSRQSQSRRRQSRRRRRRRRSRRRRQPQOONNNNNNOPQSSTUVVWXYZZYYYYXXVWWUVUVVVUVUTTTTSSSTSSSSSSTSSSRSTTRSTRTSUTTSTSSTTUTTTSSSRTSRRTTSRRRRQRRRQRSQRRSRRQQQRRRQRQPPPNMLLLLLMNNOOPPPQRSSRSSSQQPOMMLLMMMOOOPOOLLLKKLLLLMOOPQQQQRSRTSTUUUVVVWUVUTTSSRQQOONNLLLLMNPQRRRSSRRQSSSSTUTUUTUTTSSSSSSSRQRRRRSRRQRQOQOONONONONOPPQRSTTVVWXXXZYYYYXXYWWWVVVUUTUTSSSRSTSRSRRSSSSSRSSSSSSTSSSSTSTTSSSSTSSSTSSSSSSSTRSSRSRRSRRSRRSRRSRRRQQRRRRQPPPPNNMMNMMMNNNPPPPRQRQQQRRPOONMLLMMMMNOPOONNMLJKIKKLMMOQPQQRRRRRTTSTTUUUUTTRSRQQONNMMLKKKKLMNPQSRSSSRRRSSTSUUWVWVVVVUSTTTSTTRRQRRRQRRRPQQQPONNONNOOOPQPSRSTUVWWXYYXZXYXXWXWVVWUVSTSSSSSRRSRSSSSSSRSSSSTRTRSSTSSTSTSTTSSSSTSTRSSSSRRRSRRRRRSSRRRRRRQRSRSSRRRRRSRRQPPQONMNMMNONOOOPPOOPPPQPPOONMLKKLLLMMOOOONMLKJIJJJKLNOOPRRRQRSRSSSSUTSSSRRQPPONMMLLKJJJKKLNOOQSTTSTSRRSTTUTWWXYWXWVUTTTSSRRRSRQRRSQRQQPPOPPONONPNPPPOQQRSSUTVVXXXZYYZYYXWXWVVUTTTSRRSRSSSRSRSSSSRSSRRSSSSSRSTSSSTSSSSSSTSTSRRSSSSSRRRRRRRRQSRRRQRRRRRRRSRRSSRRRQQPQPPNNPNNNONOONPONOONNOOMMLKKKKKKMMNNNONMMLKJLKJKKLMONQRPRQRRSRRSTSRSRSRPPNNNLLLLKKKJJJKLMNQRSTTTSSRRRTTUVWXYYYZXWVUUTSRSSSQRQRRRRRQPPPPOOOOOPPPOPPPPQRQRSTUUXWXYYYYYYYXWWVWUTTSSRRRSRSRRSRSSSSTSSTSSSSRRTSSSSSSTRSSSSRRRTSRSSRTRSRRSRRSSRRQRRQRRQRSRSRSRSRRRQRRQRPPPPNPOOOONOONONNNNMMMLLKKKKKLLMMMNNNNMMLKJKJIKKMNMPPQRRQQRSRSRRRRRQQPOOMLKKKJIKJKIJKKMNOPRRSTSSQRSSTUVVXYZZ[ZXXWWUTTSSSSRSSQRRRRPPQQOOPQPPPQPQPPPOPQSSSSUUVWXXYXYXXXWWVVUTTURRSSSSRRSSSSRRSSSRSRSSTTSSSSTSSSSSRRSSSSSRSSRSRRSRSSRSSSSRRRRRSSQQSRRSSRSRSQRRRQQRRQPPPPPPPOPOONNNNLMLLLLLKLKKKKKLMLNNNNNLMLLKKIJKLLNNOPQRQSQQRRRSSRRPQOONNMKJKJJJKKJJKLLMMPPQRRTSRRSRRTTVWXYZ[[ZYXWWUTSTRRRRQRRRRQRQRPQPQPPQQQRQQRQRQPQRQQTTUUVWWXXYYXYXXWVTVUTSTSSSSRSRRSSSSRRSSSSSRTTSSRSSSSSSSSRSSRTSSSSTRRSSSSRRRRRRSRRRRRQSRRRRRRQSRRSRRRSSRSSRRRQQPQQPPOONMMLLKJJJJJJKKLLKLMMNNNNMMMMLKJJKJKMNOPPQRQRRRSSRSSRRRPQPOLLKKJJIJJJKJKMLMMNPPRRQRQQRRSSUVXY[Z[[ZYYWVUTTRSRRSRRSRQPQPQPQQQRRRRSSRSSRRRRRRRSRTTUUWWWWXYXXWWXUVUUTUSRSRSSRSSSRSTSSSSSSSRRTSTSSRRSRTSSSRRRSRRSSRRRSQRRSRRSRSRRSRRSRSSRRSRSSSSRRSSRSSSSSTSSSSRRRQPPOOMLLJJJJIIJJJLLMMMNNNNNNMNLLKKKLKLMMNOOPQQRQSRRRSSTSSSRRQNNNLKJKKKJKKLLLLLNNOOPQQQQQQPSTTVXXYZZ[ZYXWVUUSSRRRRRSQQPQQQPPQRRRTTTUUTTTTTSRRRRSSSTUUUVUVWVWWWWWUVUUUUUTSTSSSSSRSRSSRSSSSSRRSRRRRSRSSSRSRRSRSSRSSSSSRQSRRRRSRRRRSRSRRSSRRRRRRSRRRSSTSSRRSTSSTTTRRQQQONMMKKIHIJIIJKLLMMNNNONNMNLMLKLKLKLLNNOPQQQQRRRRSSSSSRSRRQOONLLKKKKKKKLMNMMMMNNOONOPPOPRSSVWXYZ[[YYWWUTSSSSRQRRRRQQQQPRRQRRTSUUUUUVUTTTSSRRRRSTTTTUUVVUVVVVVUUVUUUTUTUTSSSSRSSSQSSTQSSSSSSRRSSRSSSSSSSSRRRSSSRSSSSSRSSRRRSSRRQQRRRRRRRRSRTRRRRRSSSSTTTTUTSTSRRRQPOOMLJJIHHIIKLLNNONOOOOOOMMMLLKLLLLMMNPQQPRRRSSSSSSSTTTTSQPOOMMLLKKLKLMMNMMMLLMMMNNNOOQRRTVWZY[ZYZYXVVUSTSRRSRQQQQQQQQRQSTTTUVUVVWVVVUUTSSRSRSTSSSTUUUUTUUVVUVUVVVUUUTUTSSSRRSSSSTSRSSSSRRRRRSSRTSRSRRSSQSSSSSTRSTRSSSSSRRSSRRRRSSRRRRRRSRSSSRSSTUTUTUUUUUTTSRRQPOOLLKIIHIIJKLLNOOPOPPONNMNMLLMMLLLMNNPPPQRRRRSSSTSTTUTTSRRPPNMMMLMMLMNMMLMLKLLKLLMMOOPQSSUWXXZZZYYXVUTTSSRRSRQRQQQRQQPSRTTTUWWWWXWYVVVUUTSSRRRQRSSSTTTSTUUVUVVVVVUVUTUTSSSSSSSSSSRSSSSSRSSRRSSRSRSSSSSSRRSRSTSSSSRRSSRQSSSTRQSRRSSRRRRSSRSRSSSSTTTTUUVUTVTTSSRQPPPNKJJJIIJJLMONOQQQPPONNNNMLMMLLLNMNOOQPQQRQSSSTTTTTUTTTSRRQQONMMNMMMMMNLKLLJJLJLKMNONQRTUVXYYZYXXWVUTTSSSQQQRQRPQPQQRSRSTUVVWXXXXXWVVUSTSRQRSRRSSRSSQSSSSTUUUVWUWUUTTSSSTRSSSRRRSSRRTRRRRRSRSSSRSSSTRSRTRTRTSRTSRSSSSSTSSSSRRSRRSRRRSRSRSRRSSTSSUUUUWUUUTSSSQRPOONKKJJJLKKMOPQQQQPQPPONNLMMLLLLMLMOOOPQQRRSSRRSSTUUUTUTRQRROPOMNNMMMMMMMMJKJJJJKKMMNPQRSUVXWZYYXYXVUTTRSRSRRRQQPQQQQRRRSTTUVWXXXXXWWWVUSSRRQQQRQQQRRRRRRSTUUVVWVVVUTTSSSSSSSRRSSRSRRSSRRRRRRSSSSSSSRSSRRSSSSSSTSRTRSSSSSSTSRSRSSSSSRQSSSRRRSRTSTUUVUVUUTTSRRRPPPONLMKKKKMNOPQQRSRSRQOOONNMMMMLLMMMMOPPPQQRRRRRSSRTTUTTTTSSQPPONNNMMMMLMLLKJJJIKJKMOOPQRTVWWYYYYYYVVVUTSSRQRSRRQPQQPPPQRRSTUVVWWXWYXXWVUUSRRRQPQPQQQPQQRRRSUTUVVUVVUTTTSRSRRRRRQRSSRSRRSRRSSSSRSRSRSTRSTSSSRRSTSSTRSSTSSSTSSSSSRRSRTRRRRSSSRSRSSSVUUUUUUTSRQRQPOOOMMLLKKMNOPQRTRTSSRRQQPNMLMKLLLLMLNNPPQQRRSSSSRSSSTSRSSRSRQQQQONONMMMKLKKKJJJKKKLNOORRSTUWXYYYYYYWUVTTSRQRRRQQQPPPPQQRRRRSTVUVWWXWXXWWUTSSQPQPPOQQPPPPQQSSSTVUVUUUUTSSTSRSSRSQRRSRRRRSSSSSRRRSRSRSSRSRTSRSSTSSSSRTSSTTTSSSSTRSSRRRSSSSSSSSSRSSSTTTUUUTSSRQPPPOOONNNMLMMNOQQSTTTUUTTQQPPNNLMLLLLLLNNOOPQQPRRRSRRRRSSRRRQSRQQQPPOOOONMNLLLKJJJJKKKLOOPQRSUUXWYYZZZXXXVTTRSSRSRQRQPPPPPPPQQSQRTTVVVXXWWVVUUTRQQQPOOPOPNOOQPQRSSUVUTUUUTUTTSSRSRSRRSRSRSSSSRRRRSSSRSSTSSSSSRSTSSSSSSSTSTTTSSSTTTTRTSSSSTSRTSRRSSRSSTTTSUSSRQRPPOOMNNNNNNMNOOPRSSTUVUUTSRRPNPMMLLLKLKMLNOPQPQQRQRRRRRRQQRQQRPQQQQQPPOOOMNLLLLKJKKJLLLNOPPRSTUWXZZ\ZZZZXXVUTSSRRRQRRPQPPPOOPOOQPRRSUVUWVWXWVVUSSQRQPPOOONNNNOPPQSSTTUUUTTTSSRSRSSRSSRRSSSRRRRSSSRRSSRSRTSSRSSSSTTSTTTTTUUTTSSSSSSSSSTSTSRTSSSRRRRRRSSTTSSSSRRPQONNNMMMMMMMNNOPQRTUVWWUUUTSRPOMMNMLKMKLMNMNPPQQQRRQRQQRQQQPPPPQPRRRRQQOOONMMMMLKLKJKLLLNOQQSSUVWWYZ[[[[YYWWUTSSRRQRRQQQPOOONNOONPOQRTTUVVVVVVVTSSRQQQPNNNOMMMONOPQRSSSTUTTTSTSSRRSRSRSRSRSRSSSRSRRSSSRSSSRTSTRTTTUTTTTTUTTTUTTTTTSSTUTTSSTSSTSSSRRSRRQRRSSRRRQPPONMMLLLLKMMNOOPQTTUWXXWVVTSQPONMNLLLKLLLMNOOPPPQRRRQRQQQOPOONPPQPRRRRQQPOOMMMMKLMLLLKLMNOPRRTVWWYZ[[\\[ZXYWVTSRSSRRQQQPPPOONNOMNONPQQSTUUVVWVUTUSQQQPOONMNMMNMNNOQQRSRTTSSSSSRRRSRSSRSRSRSRSSSSSRSTRSSRSSTSSTTSTTTTTTSTUTUUTSTSTTUTTTRTSSSSRTSSSSRRSRRRRRQQQRPONNLMKKKLLLMMMNOPQSUUVYWXWVTSPQOOMNMLMKLLMMNNOQQQPRRQQQPPQONNONNOPQRRRRSRQPOOOMMMMLLKLLMNNOQQRTUVWZZ[[]\\[ZYWVUSTSSRRQQQPOOOONMNNNONPQQSTUVWVWVVUTSSQQOONNMLLMMLMNNOPRRQQRSSRSQRRSRSRRRRRRRSRRSRSSRSSSRSSSSTSSTSSTTUTTUTTTSUUTUTTTTTTTTTTSSSTSSSTSTRRRRSRRRRRPPONMMLKJJKJKKLLMMNPQSTVWXXXWVTRQPPONMMMLMLMMMOPPQQQRRRRQQQPPNOONNNOQRQRSTTSRQQPPNNLMLKLLLMNOOPQRTTUWYZ\\\\\[ZYWUTTSRRRRQQPQOOOMNMMMNNOOPRRTTUVVVWUUSSSRPONOMMMKLKKLLMOOOQQQQRRQRRQRRRRTSSRRRRSRSSSRTSSUSSSSRTTSTTUTSTSSUUUTUUUUTTTUTUUUTTTTTTTSRSSSSSRSRRRRRRRRQPPNNLLJKJJJJJKLMNMOQQTUVXWXVUTSQONOMLMLLNMMMNNOQQQQQRRRRQRPPNNNMNNNPQRTSUTUTRRPONNMMLMLLLMMNNPQRSTUWXZ[\\\\\YXWUTTSRSSRQQQPOPNNOMMNNNNPQRSTVVWWWWVWTTTQQOONMLKKJJKJLMNMOOPPQPQQQRQRRRRSSSSRSSSSRRRSSSTSSSSSTTSTTTTTTTSTUTTTUUUUUUTUUTTUTSTTTTTSSTRSTSRRQQRRRQRQQPONNMLKJIJIIJIJJLLNPQSTUWWVUTTRQPOMNMMMMMMNNNOPQQRQRRSQRQQQOONNNMMOPQRTTUTUTSRQPOONMLMLMMMNNOOQRRSUVWY[[\\[[YWWVUTTSSRRRQQQPPONNNMNONOPRSSTVWXXWXXVUTSRRONNNLLKJJJJLKLLMNOOPOOPPPRRRRSRRRSRSSRRSSSSRTSSSRSSTTSSTTTTUUUTUUUUUUUVUUUUUUSUUTUTSSTTSSSSSSSSQRSQRRQQQQONNMLKJHIJHIIIJJLMOPSTTUVVVTSRPPMNLMMMMMNNNNOPPQQRQRRRRPQPPONMLMMOOQRTUVVUUTSQQPOOMMMLLMMMNNNPPQSTVWXY[[[\ZZXVUUSSTQSQRRRQQQOOONNOOOQQSTTVWXXYYYXWUTSRROOMLLLJJKJIJLKKLMNMOOPOQPQQRRRSRSSSSSRSRSRRSSSSSSTSTTTTUTUUTUUUTUUUUVVUTVUUUUVUTUTTUTTTSTSSSRRRRQQQRQQPPPPPNMKKIIHHGHIIJJLLNOQSTTTTTTSQPNMMMLMNNNNNOPPPQQQRQQRRQRQONOMMKMNNPQSTUVWUVTSSOPONNMNMMMMMMMNOPPQRTUWYYZ[[XYXVUTTSRRRRSQRQPPRPPOPPQRRSTUVVXXYZYYXWWTSSQPONNLKKJIJIJKJJKLLMMNOOPQPRRSRSSRRRSRSSSRSSTSTSTTSSTTUTTTUUUUUUUUUVUVVUUUUUVUUUTTTUSTTTTTTSSRRSSQRRRRRQQQOONMLKKIIHHHHHJHJKMOQQRSTTTSQQONMMMMMMNNOPOPPPQRQQRRRQQPPPPMMMLLNMPPSTVWVWVUSRQPOONMMMMMMMNNNNNOPRSTUWYXYYXWVUTTSSRRRRQSQQPQQQPRQQRRSTUVWWYZZZYYXXVUTRQQPNNLKJIIIIHIIIKJLLLMNNOQPQQRSRSRTSSTRSSSSRSSTTSTTSUTUTTTUUUUUTVVUVVVVVUUUVVUUUUTVTTTTTTTTSSSQQRRRSQRQQPPPONNLLKJIHHHGHHIJKLOOQQRSSRPPPNMMMLMMMOOOPOQPPQQQRRSRRRQQQONMLLLLMNPRTUVVVUTSSQPPOONNNMMNMNNMMMNPPRSTVWWWWWVUTSSSSSRSSSQRRRRRRRRRSSSTUUVWYYZ[YZYYYXVUTRQPOOMLKJIJIHIHHIJIKKLMOPPQQQRSRRSRRSSRRSRSSSTSTTTSTSSTTUUUUUUUVVUUUVUVVVVUVVUVUUUUTUUTUTTTSSSQRRRRQQQPQQPQOONMMKJJIIGHHHIJJLLNOQQQQRRPONMMMMMMNNOOOPQQRRRRRRRRRRQPPONNLKKKMNOQSTTVVTTRRQPOPNNNNNMNNNMLMMMMPOQSTUVVVVUUTTTSRRRRSSRSRSTRSSSTTTUWVWXYZZZZZYYYWWUUSSQPNNMLLLIJIHHIHHIJKKLMNPPQQRRRSSSRRSSSSSSSSSTTUSTTTTTUTUTVUVUUUUVVVVVVUUVVVVUUTUUUUUTTTTSSSSRRRRRRQQRQQQPPOONMLKJJIHIHHHHIJJLNOPPQRPOPOMLLLLNMONPOQQQQQRSSRRRRQQQQPONNLJKKMNOQSTUUVTSRRQPOONONNONNMMLLKKKMMOPRSTUUUUUTTTSRRSSRSRRTSSSTSSUTVVVVWXYZZZZYZYYWWWVUTSRQPOMMMLJJKJJIIJIJJKLLNNPQRRRRRRRRSTRSSTRUTSSSSTSSUSTSTUUVUVUVVUVUVVVVVUVVUVVUVVUUUUTTUUSSTSSRRSQRQRQQQQPQQPPNNMLKJHIIIHHIIJKLNOOPOPNNMLMMMMMNOPPQQRSSRRRRRQRQQQQQPNNNKKKKKMNOPSTTTTRRQPOOOMNMNMNNMLLKKJKJMNOPQRSSTTTSSSSRTRSSRSSSTTSTUUUVVWWXWWYXXYYYYYYXVVTTRRRPQONONMMLLKKIJJHIIJLMMNPPQRRSSTSRSSSSSTTTSSTSUSUTTUTUUUVUUVUUVUUVUWVVVVVVUUVVUUUUTTTTTSSTTSTRSRQQRQQPQPQPPPPONNMLKJJIIGHIIJKMNOPOPNONLLLLKLMNOQQRRSSSSSRRRRSQRRQQPPNMMLLKLLMOPRSSSSQQPPONNNONMNMLMLJKJIIIKLMOOQRSSSRRRSRRRSRSRRSSSUTUUVVVVWXWXXWWXYYYXXXWVUTTSSRQPQQQOPNNMLKKJIIIJKKLNNPQQRRRTRSSSSSTRTSTSSTTSTUTTTUTVUUUTVUUVWVVWWVVWWVUVVUUUUTUUTUUTTSTSTSQQRQQQPPQQPPPQQOOOMMMLLIIIIIIIJKMNNNONNMNLLLLLMMOPQSSSSSSTTSRQRSRRQRROOMMLLKKJMLNPQRQSRQPOONNNMNNMMMMKKKJHHHJIKMMMNPRQRSRRRQRQRRSSSSSSTUVVVVVVWXWVWXWWWXXWVVVVUTRSRQRPQPQQQQPNNNLKKJJJJLMMNPQQRRSRSSSSSTSSTTTTTTUTTTUTTUTUUUVUTVUVVUWUVVUUVVVVVVUTUUUTTUTSTTSSSSRRRQQQRQPQPQOQPPPPONNMLKJJIIJKJKLMMONNNNLLKKKLMMOQRRTSUTUUSSSSSSRRRRPPOPMLKMLMMMNPQQQQRPPPOONMMMMMMMLKJIIIGHHHJKLNOOPQRQRRQRRSRSQSSSSTTUUVVXWWXWWWXVWVVWVUVVUUSSSQQRRRQRRSRRSPOOMLKKKKKLLNOOPQRSSTSSTTTTTSSTTSTTTTUTTUUUVUUVVVVVUVUVVVVUVVVVWUVVVUTTUUTTTTTTTTSSRRRRRQQPPPPPQQQPQPPOMMLLLKKKIKKLLMNNOONMMKKLJMMOPQRTUTUVUUTSTSSRRRQRPQPOMMMMLMMNNOOOPQPPPPONLNMMLMLLJKIIHHFHHHJJKKNNNQQRRRQRSQRRSRSSSSUUVVUWWWWWWVVVTVUVUUTTTSRRRRQRQRRTSTTTSSQONMMLJKKLLNOPQPQRSSSTSTRTSTTTTTSTSTVUUTUTUVUUVUUUVVWWVUVVWVVVVVUUUTVUUTUUTTSSTSSSRRRSRRQQRQQPQQQQQQQPPNOMMKKKJKKLMMMMNMMLLKKKLLMNQRTTVUUVVUTSTTRSRRRRQPPOPNMNMNMNOOOPPPPOOONONNMLLMLKJIHIGGFFHGHJJLLNOOQQQRQRRSRSSSSSSTTUUVVVWWVVWVUUTUTUTTTSSSRRQRQQRRRSTTUVUSSQPPLMLLLMMNPPQQQSSRTTSSSSSTUTUUUTTUVTTUVTUVUUVUUUVVUWVUVUVUUVUUUUVUTTUUUTTTTTSSSSRRRRRQRPQQQRQRRRSSQRQPOOMMJLKLLMMMMNNNMMMKKKLNNPQRTUVWVVVUTSTSRSRRRQQPPQPNNNNONNOPOPPPOPOOONNNNMLMJKJJHHGGFFGGHHIJLMOOOPPQQQRRSSRSSSTTTTVUVVVVVVTUTTTTSSRSSSRRQQPPQRRRSTUVUVUUSRRPNNLMMLNNPPQQSSRRSSTSSSSTSUUSTTUUTTVUUUVUUVUVVVVVVUVVVVVVVVVUUTUUUTTTUTTSTTSSSSRRRRRQRRQRSRRSTRRSSSRQPPMNLLLLMMMLNONMNMLLLKLMNPQSSVVWWVVUUTTSSRRSRRRRPQPOOPNOPOOPOQPPPQPOOOOOMMMLLKJJIHHGGHGGHHJJKLMNOPPQQRRRQSSSRSSTUUUVUVVVUVUTTRSSRRSSRQQRPQPQQQQSSTUUVWWUTRRQPMMMMLNNPQPRRSSRSSSSTSTTTUUTTUUUUUUTUTUUUVUVVVVUVUVVUVVWVVUVUTUUUUTTSTSSSSRSSTQQRRRRRSSSSTSTTSUUTTSSQPOOMLNLMNMNNNNMLMMLLLNMOQRTUVWXWVVUUTRSSRRRRQQQQQOPPPPNOQQQQRQPQQQQPQQOONNMLLJJIHHHHGGGHHHJKMMNOPPPQQRRRRRRSTSTTUUUVUVUUTTTSSRRRRQQRRQRQQPPOQQQSSUVWVWVUSRQPONMMMMOPOQRRRSSSSTSTSTSTTTUUUTUUUUVTUVUVVUVUVVVVWVUVVUUVVUVVUUUTTUTTTTSTSTTSSRRSRQRSTTTTTTUUVUUUUTSTRQPNOOMNNONOONNNMNMMNNOPRSTUWWXWWUVUTTSSRRSSSQRQQQPPOPQPRRSRQSRQRRRQRQPPNNNMKLJJJJIIIHHIHIKKLMMOPPRPQQRSRSRSSSSTUTUUVVUUTTRRRRRQPQRQQQRPQOPPOPQSSTVVUVUTSRROOMNNNNNQOQRRRSRSSTTTTTTTTTTUUUUUUUTUVUUVVVUVVVUVUUUUUUUTUUVUVVVTTUTTSSSTTSTRSRSRRRSSTTTUUUVVVWWWVVTTSRQPPNONNNNOOONONNNNNNORRSUVVWWXWVVTTSSSRRQRRRQPQQPQQRRQRSSSSSSSSTRSRQRQQONMMLLLJKJJJIIJIIJKLMNNNOOQRRRRRRRSSSSTUTVTUVTTTRSSQQQQQQQQQQQPOPOPOPPRRSTUUUUURRQPPNNNNNPPRQRSRTSSSSTTSTUTUTUUTTTUUUUUVUVWVUVVVUVVVVUUVVVTVUTTUTUSSTUTSSTTSTTSSSSRTSSTUTVUVWWWXXWXWWUUTRRPQQPOOOOOOPOONOOOOQQRSSVVWXWWVVVTTSRRRRRQRQRQQQQPPQSSSTTUTUUTUTTTUSTRPOONNMMMMKKJKJIIJKKKLMNNOPPQRQRRSRSRSRTTTTTUUUTTSSSQRRPQQQQPRQQPQPPOPPPPQSRTTTTTRRQPNONNONOOPQRSSRSSSSTSTTTSUTUTUUUUVTVUUUTVUVUVVUVUUUUVUUTUUUTUUUTTSTTSTSSSSSTSTRRSRSSTTVWWWWXXXYXXXXWVTSRQPQOOQPOQOQPPPPPPPQQSSTUUWWWVWUUTTTRSSRRRRSQQRQQQQRSTVUUVVVUUVTVVVVTSRQOONMNNNMMLLLJKKKJLMLNOPPOQQRRRQRRRSSSTTTUTTTTTSRSRQRPRQRRQQQQQPPPOOPPOPQQSSTSSRQQPPNOOOOOQRRQSSSSTTSSTSUTUTTUTUUUVUTUUUUUTUVUUVUVVUUUVUUUUUUSUUTTUTTSTSSRSSRSRRRRSSTSTUUVXXXZYYYXXXWWUTURQPPPPPOPPQPOQQQQRRRRTTUVVVVWWVUVTTTTRRRRSRRRRRRRRSSTTUUWWWWWXWWWWVWUTSRPPPOONNONNNLMLKKLMLMOOONQPQQRRRSRRSSSSTTTTTSUSSRRQRRQQRRRRRRPPQPPPNOOPQQQQRRSSSRRPPPPOOPPQRRRQRRSSSTTTTTTSTTTUTUUUUUUVUUUVVUUVUVVTVUUUUUTUTUUTUTTUSSSSSSSTRTSSSRRRTSTTUUWXXYYYYYYYXWVUTSRRPPOOOOPPPPRQRSSSSTSTUUUWWWWUVVTTSSRRSRRRRRRSQSTRTUVVVXXXXYXXZXWXWWVUSRRQPPPPNPPONNMLLMLMMMNOOPQQRQQRRRRRSSTTSTSTTTSTTSSRRQQQRRRSSRQQQQOPPPPPPPQRRRRRRQRQQPQPPQQQRRTSRSSUSTTUTTTUUTUUUUUVUTUVUVUUUUUVUUUVVUTTUUTUTTUTTSTTSSSSRTSRSSSSRRSRRTSUUVWXXYZXXYXWWWVTSRRPRPPPOPQPQQRRSSSTUTTUUUVUVUVVVUTTTSSSSRRSRSRSSTSSTTUWXYYYZZZYYYWYXXWWTSRRQRQQQQPPONNNMMNNNOOPQPQRQRRQRRRSRSSRTTTTSTSSRQRQRRRRSRRRRSRRQQQQQPOPPQQQQQSSSSRRQQRQQPRRRRRSTSSSTTSTSTTTTUUTTUUUTUVUUVUVUUUVVVUVUVUUTUUUTTTUSTSSRSRRSRRSSRRSRSRSSSUTVVVXXXXWXXVVVUTRRPPPPPOPPPOQRSRSSTUUVUTUUVUUVUTUUUUSRSRRSRRSRRSTSTTTUVXWYZZZZZZYZYYXXXWVUTTSSSRRRRPPPPOMNMNNOPQPRRQRSRSRRSSSSSSSSTSTTSTSRRQQQQRRRRTTRRTSTRQRQQPQQQQQRRSRRSSSSSRSRSRRSRSTSSSTSTUSTTTTUUTTUUTTUVVUUUUUUVUUUUTUUUTUUTUUTTTTTTSRSSSRSSSSSRQRRSTSSTUUVVWYXXYXWXUUTRRQQPOOPOONOQPPQSTTUUVVUVUUVVUUUTUTTUTSSRSSSRSRRSSTTTUVWWXYZZ[[[Z[ZYYYZYYWWVUTTSSRSSSRQQPOOOONPPQQSQRSRSRSRRRSSSRSSTUTSSRSRQRQQQQRRRSTTTTTTSSSRQRRRRRRSRTSTTUTTTTSSTSSSSSSSSTTTSTUUTTVTUUUTUUUUUUVVVVUUVUUUUUVUVUUTUUTTTSTSTSSRSTSSSRRRQSRRRRRRSTTUUXXWXWYWWVUTSQQONNMNMNNONQPQSSSUUVVVWWUTUUTTTTSSTUSSSRSSSRRSRSTUUVWWXYYZ[[Z[\[[Z[ZZYYXYXVVUUSTTTRRRQRPPPPPQRRRSSRSSRSSSSRRSRRRSRRTSRRRRRQQQQPPQQRRSUUVUUTUTTSTSSRSSTSTTUUVUVVTUTUSTTSSTTSSSSSTTTTUTTTUUUTUUTUUUVUVUUUVUUVVUUTUUUTTTSUUSTRSRSSSRRSQRRRRRRSRRQTTUVVWWXXXXWUUTRQOOLLKLLLKMNNQPRTSUUUVWWWVVVUTTTSRSSRRSRRRRRRSSSSSTUVXXYZZZ[[\\\\[ZZZZZYYYXWXVUVUUUTTSSRRRQQQRRRSSSSSSUSSRSTRRRSSSSSSSSSRSRRQQPOOQPQRTSTUUVWVWVUUUTTSUUTUUUVVVWWWWWVVVUVTSTTSSSTTTSTSUVUTTUUVUUUTUUUUUVVUUVVUVVUTUUTTUTTTTSURSSRSRSSSRRSRRQSQRRSSTTVVWXYXWXWVTSPONMMLKJLKLNMNORSTUUVWWXWWVVTTTTSRRRQRRRRQRSRRRRSSUUVWWYZZ[\\]]\\[[[ZYZYZZYXYXWVVUUUUTSSSRRRRRRSTTTUUUTTTSSRSRQRSSRTSSSRSSQQPQPPPOOPORSTUVWWXWWWXWVVVUVUVVVWVWXXXYXXWWVVTTTSSSSTTSSTSUTTUTTTUTVVVUUTUUUUUUUUVUTUUTTTTTSTTTTSSSRRRRRSRQSQQRRRQRSSSTTTUUVXWYXXVUSQPNNLLKJJKKKMNOPRSUUWVXXWXWVVTTSRQQQQQQQQQRQRRRSSSSTUVXZZ\\\\]\]]]\\\ZYZYYYZYYWWVVUVVUSTRSSRRRSRSTTUUUUUUTTSRSSSRRSSRRSTSSRQQPQPOONOOQSTSUVXXXYYYYXYXWWWVXWYWXXZYZYZYYWVVVTUTTSTSTSTTSUTSTTUUUUTVUVUTUUUUUVUUVUUVTTVTTTTSSTSSRRSSSSSRRSRRRRRSQRRTTTTUUVWXXWWVVTRQOMMLKKJIJLKLMORRSUUVWWWWWXVVTSSRRQPOPQQQRQRRRRSRSSUVWYY\\^\^^^^^]]\[[[YYYYXXXWXVUUVVUTTSSSSSSSSTTVUVVWVTTTRSRSRRRRSSRRRQSRRQPPONNOOPQRSTVWXZZZZYZYZYYXXWWWWWYYZZ[Z[ZZXXWVUUTUSTTTTTUSTTTUUUUUUUUTUVUUUVTUUUUUUUTUTTTTSTUTTSTRSSRSRRSSRQSRRQRRRRSRSTTTVWWWVWVUSRRONLJKKJJKKKNNOPRRUTVWXXWWWVVUSSQQPQOPQPPRQQQRRRSSUUVWY\\]^^]`__^_]\][[ZZYXYXWWVVVUTUTTSSSSSRSRTTUTUVVVUTTTSRRSSRSRRSSSSRRRQPQOONONNOPRSUVYYZZ\\\[[ZZYXXXWWYYYYZ[[\[[[ZXWVUUTTTSTTTTTTTUTTUTSUUUTUUVUUUUUUUUUUUUTUTTTTTTSSTSSSSRSSRRRRRRRRRRRSRSSSSSTTUVVVWUUTSQPNMLLKKKJKLMNNQQRTTVWWWXWWWWVUSRRQPOOPPPQPPRQQSRSTTUWXZ[\]_````_`^^^]\[ZXXXWWWVVVUTUTSSSSQRSRRSSTTUTUUUUTUSSSRRSRQRSRRSSRRRQPQONONONOQRSUWXZ[\\\]\\\ZYYZXXXWYY[Z[]\\[ZYYXXUUTSTSTSSTSTSTSTUTTTUUUUUVUUUUUUUUUUUTVTUSTSSSSRTSSSRSRSRSRSRSRRRQRRRRRRTTSTTUUUVUSTRRPPNMMMLLKLMNOPQRRTUUWVVWWXVUVTTRRPPPPPOPPQQQPRRRTRUTWYY\^^__`__```^]\\[[XXWWVVUUUUTSSRSRRRSRRSRSRSSSTTTTSSSSRRRRSRSRSSSRRRRQPOONONNNPQRTVWWZ[[]]]]][[YZYXVWXWXZZ[\[[\ZYXXWVUUTSSSSTSTTTTTTTTTUUUTUUUTTTUUUUUUTUUTUUTTTSSSRSSSRQSSQSRRRRQQRRSRRRRSRRRRRSSTSTTRSSPOPNNNNMMOOONORQRTTUUVVWWVXVVUTSRQOPOONOPPQQQRQRSSTSVWZZ[^__````_``^^]\[ZYXWVUTTSSTSSRRSQRSQSRSRRRSRRRSSRSRSSSSRRRRRRSRRSRRPQPPOONONOORTUWWY[[\]]^]]\[ZYXWXVWWXZZ[Z[\\ZYYXWUUUTTTSTSTSSTTTTUTUTUTTUUUUTTUUUTUUTUTTTTSSTSTTSSSTRRRSRRRRQRRSSRRSQR