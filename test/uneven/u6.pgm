P5
256 64
255
RQRQRSRQQRQRRRRRQQPQQQQPQPRQQQOPPPQQRQRPQRQQQQQQPQRQQQRQQQQQQQRSRSTTUWYY[\]^^_`____]]]\ZZXWVVTSTSSSSSRQRRRRQRRRRRRQQPQQRQRRRRQRRRRSRRRSSSSRQQQPOOMNNNORSUWY[[\^^`_^^][ZYWWVUVVWYZZ\\[[[YYWUUTTSSSSSRRTTTUUVVVWVVUUTTTUUVWWXXYZ[\][\\[ZYVTQPNMLLKKMMMNOPPQPQRQQRRRRRRRRRQRSRQQQQQQPQQQQPQQPPPQPQRPPQPQQPQQQPPQRQQRRQQQPRQQRQQQQQQSRTUUVXYZ\]]__``^_^^]\\YXWVUTSSSSRRRRQQRRRRQQRRRQRQQPQQQQRQQRRRRRRSSSRSSSSSRQQPONNMNOOQSUXX[\]^____^]\[YWVUSTUVWXZ[[Z[ZYXVUTTSSSRRSRSSSUUUUVWVWWUVUTTUTVUWWXZY[[\\]]\ZXWTRPONNLMNNNPPQQQQRRSRRRRQQRRRRQQRQRRRQPQQQQPQPQPQPQQQQQPPPQQQQPQQQQPPPPQQPQRQPPQQQQPQQQQRSRSUVWZZ\\^^_^^_^^]\Z[ZWWUTSRQQRQQQQQQQQQQRSQRQQPPPPOPQQQQRRRQQRQRRRRRRRSSRQPPONMNNOPRSUXYZ[]]^_^^^\[ZYWUTTTUVWXYYZZYXXWVUURSRRRSRRRSTSTUUVVVVVVUUTSUVUVWWWYZ[]\\]\[ZYWTRPONNMNNPOQRQRTRSSSRRRRQSRRRRQQPRRQQPQQQPQPQQPOQPPQPPOPPPPPQPQQQQPQQPPQPPPQQQPQPRQQQRRRRRSUTUWYZZ\]]^^^]^\]\ZYXVVTSRQQQQPQQQQRQQQQSRRSRPQOQPOQPQQRRRQRRSSRQRRSRSRRRRPPNNNNNMOQSTVXY[\]^^_]][ZYVVUUSTTUVWXXXYYYWWUUTTSRRRSSRRSSSTTVVUVVVUVUUTUTVVVVXXYZ[\]\[\[YWURQPOONOPPRRRSTTTSTSSRSRRRQSQQQRRRRQQQQQQQQQQPRQQPQPPPQQOPQPQQPPPPQQQPOPQPQPPPQQQPQPPQQQQQSTTVWXZZ[\]]\\\\\\[ZXWVTSRQPPPPQPQQQRQQSQQSQRQQQQQOOPPPQQQRQQRRRRSSSTRSSRRRQPOMMMMNPQRSUWY[[\\]]\][YYXWTTSSTUVVWXXXXWVUTSSSRSRQSSRRSSTTTVUVVVVVWUVTTUUVVVWXXYY[\[\[YXWTSRPOOOQPQSTTTTUTTTTRRSRRQQRQRRRQQRQQQQPPQQQPPQQQPPOQQPPPPPQPPQPPPPQPPQPQQQRPPPQPPPQQQPQRQRSTUWWXZZ[Z\[[ZZZYYXVVTSRQPOOOPPQRQQQRQQRRQSRSQRQPQPQQPQRQQRRRRRRRRRSRRRRQRPOONLNMNOOQSTUWXYZ[\\[[\ZYXVTUTTUUUUXXWXWVTSTSSSTRRRSQRRRSSTTTUVVUVVUUUUTTTUTUUWXXZZ[[ZZYWWSSRPPPQPQRTTUUUWUUTSSSRSRRQQQRRRRQPQQQQQPQQPQPPPPOPPPPOQPPPPPPOPPPPPPPQPPPPPQPPPPPPPQQRQRRSSTUUVWXYYZZYXYYXXVVTTRQQOOONNOPQQQRSRRRRRSRSSSSQQQQRRRRRSRQRRRSRSRSSSSRQQQQONNMLMOOOPRTTUWWYYZ[[ZZZYXXVVUUUUVWVWWVVUTTSSSRRRRRRRRRSSSSSSTTVUVVVUTTTTSSSSTUVXWYYZZYXXVUSRRQPQQRTTVUVVVVUTTTSRRQQRRRRRRQQRQQQRPQPQPOQQOPPPPPPPOQPPOPPOPOPQQPPOPQPPQOPPQPPQQQQQQRRRRSTTVVWXWXXWXWVUVUTRRPPONNNMNOOPQRSSRRRRSSTTSRSTTTSRSSRQSRRRRRRSRRRRSRRRQQPOMNNLMMNOOQRSTUVVWYYZZYZYYYWVVVVVWVVVUUUUTSSRSRRSSSRSSRRRRSSTTUVUVUUUTTTRRRRRRTTVWXXXYXXVUTSRQRRPQSSUVWWVVUVTTTSSRRQQQRRQQQQQQQPQQPQPQPQPPPPOPQPQPPOPPQPPOPPPQPPPPQPPOPQQPPPQPPPQQRQSQSTTTUVVWUUTUTTTSRQQOONNNLMMNOQQQRQSTRRRSRSTSTTTUSTSTTSRSSRSQRRRRRRRRRRQRPPNONNMMMNMOORQRSTVVWWXZYYZYYYXWWXWWVUVVUSSRTRRRSRRRRRRQRRRRSSSTTUVUUTTRRQQQPQPQRTSTUVWUWVUUTSSQSRRRQTUWVWWVUUTUTSRRQRRQQQRSQQQQQPPQPPPPPPPQPPPOPPPPOPOPOPPPOOPPPOPQOOPPQOPQPQPPPQPQRQQRSRSSUUUTUSTSTQRPPPONNLMMLMMOPPQRRSSSRRSSSTTTVUVUVUUTUTSRSRSQRRSRRRSRQRPPPPNNMNMMNMOOOPPQQRTTUVWYYZZZYZYYXXWXVVUUTSSRRRQRRRRRRQRQRQRRSQSTTTUTSSTSRRPPPONOOQRTTUUVVUUTSSSRQRRTSUVVVWVVVUTUTSRSQQQQRQRQRQQQPQQQPQPPOQPOPOPPPPPOPOPOOPPPPOPPPPPPPPOOPPOQPPPPPPQRQQQQRSSTSSTSTSRQPPOONNMLMLLKLLLNOPQRRRSSSRSSSTTUWWWWVVWVTTTTSSSSRRRSRRQQQQQPPPNNMNONMOOOOOOPQQRTTVVXYZZZ[ZZYYYXWVVTTTSRRRRRQRRRRQSRRRRSQRRSSTTUTTTRRQQPPONNNOOQRSSTSTTSSSRSRQRSRSUUUUWVVVUUTSSSSRQQRRRQQRRQRQQPPPPPPPPQPOQPPOOPOPPPOPPPPPOOONPPPPOPOPPPPOPQPPPPPQQQRRRRRTSRRRRQPOONMMLLKLKLKKMMNOOPSRQSSSRRTSTUVVWYYXWWWWVUTTRSSSRRRQRRRRPQPQNPOOOOOOPPPOOOOPQQRTUUXXYY[[YZ[YYXXVWSSTSRQPRQQRQRRQRRRRRSRRRSSTSSTSTQRQPONNMMMNNOPPQRSSSSSSRSQQQSSTSUVWWVVUTTTSSSRRRSRRQQRPQQQPQPPPPPOPPOPPPOPPOOOOPOOPOOOPONNOPPOPQPPPPOPPPPQPQQQQRRQPRRRSRRQQQOPNMMLLKKKKJKKJLLMOPPQRRRRSSRSTUUVWXYYYYXWVVUUSTRRRSRQRRQQQQQPPOOOPOOPQPPOPPOOOPRQTTUWXWYZZ[ZYYYXXVWTSSSRQRRRRRRSSRSRRRRSSSSUTSSUTRRRQOPONMMMLMMNPQRQQRRRQRQQPPQQRSTUUUUVUUUSTSSRRSRSQQQQQRPQQPQQQPPPPQOOOOPOOOOPOOPOOOPOOOPPPOOOOPOPNPQPPOPPPQPPPQRQQQRRRRRRQQONNMMKKKKKKKKKKLLMNOOPPQRRQRRQSTTVVXYZZZZYWVVUUTSSRRRRSQQRRQRQQPPPQQQQPRRQQPPPPPRQSSTUVVXXXYYZYYYXXVUUTSSSRQRRRRRSQRRRSRRSRTTSTTTTSSRQQPOONLLLLMLNOPQQQQQQQQPPPPPPQRSSTTUTTTTRSSSRRRRQRQRQQQQQPQPPPQPPPPPPPPOOOOOPOOPOOPONONPOOOOPOPOOPOOPOQPOPPPQQQQRQRSRRRRQQPPONNLLLLKKJJKKLLKMNNOPPQQQPRRRRTTWVYXYZZZXXXVVUSTRRSRRQQRQQQQPQPPPRQRSSTSSSRQRQQRQRRSTVVWVYYYXYXXWWVVUTSTUSRTRRSRRRRSSRSSTSTTUTUTSSRQQPNNMNLLLMLMONOOPQPQPOONONNOOPQQRSRSTSTTSSSRRSQRRQQPQRRQPQQPQQPQPPPOOOPOOPPOPOOPONOONPPPOOOOOOPOOOPPPPOPPPPPPQQQQRRRRTRSQRQPPNMNLLLKLKLLKMLMMMNNOOOPPQPQRRSUUVXYYYZZYWWVUTSSSRRRRQRRQQQQPPQQRRTUUUUUTTTSRRRRRSSTTTUTUWXXWWXWWVUUUUSSTTSSSSSRRRSSRSSRSTTUTUUTSRPQPOONNMMLMLMLMNNOPOPPONOMMMMMMNOPQSSSSSSSRRRSSRQQRQRQRQQQPQQPPPPPOQPOOPNOPNPOONOOPOOPOPOOOPOOOOPOOOPOPPOQQPOPQRQPQQQQRRRSSRRQONNMLLKKKLLKLLLMMMMMNNONOOPQRRRUUVXYYZYYXXWUUSSTRRRRSSRRQQQQQRQSSTTUVUVVVWUUUSSRSSRTSTUUUUVWVWWVVWUWWUUUTTUSTSRRRRRRSSSTTUUUUTTTSQQONONMMNMLLMMMMNNOPOOONNLLKKKMLNNPQRRSSSSSSRSSSSRQRRRQQQQQPQOPQOPPPPOPPPOONOOOOPPOOOONOOPOOOOOOPPOPPPPPOPPQPPPPPPQQRRRRRSTSRQQQPONLLLKKKLKMLMMKMMMMMMNNOPPQRSTUWXXZZYYYWVVUSTSSRRRRRQRQQPPQRSRTTUVWXWWWWWVUUTTRSRRRSSSSTUUUUUUUUTUWVWVVUTUTSSSRSRRSSSTTTVVVUTSSSPONNLMNMLLNLLNNOOPONONMNMLKLJJKLMOOQQRSSRSRQRRSRRQQQQRPPPQQQQPPQPQPPOOPOOONOPOOOPOOOOOOPOOOPOOPOOOPNOOOPOPPPPPPRQQQRSRSSSSSSRRRPONNMMMMLMMLLLMLLLLKMMMONOOPQTSTVXXXYYYWXVUVSSSQRRRRRQQQQPQRQSSTUUWXXYXYXWVVUTTTSRRRRRRRSSTSTTUUUVUVVWVVVUUTTSSRRSRSTTUVVVVVTUTSQQONNLMNMNNMMMNNOPOONPNNMKKJJJJJKLMOPPPQRSTQSRRRRQQQRQQQRQQQQQPOPPPPPPPPPOPOPONOPOOPOOOPNOONOOONOOOOOOPPOPQPPQPQQQRRRRRRSSTSRSRRPPOMMMMNLMMMMLLKLLLLKMLMNOPPQRTUVXXYYZXXWWUUTSTRRRQRRQQQQQQQRRSUUXXXYYZYXYXVUUURSRRQQQRRRRRSSSTTUVUVWVVWVVUTSSTSSSSTTSTUUVVVTTRQPONNNMMMMNMNONPOPOQPONONMKKJIIJJJKMNOPQRRSRRRRRRSRRQQRQQQQPQPQPQQPPPPPPPOOOPPNNOOOPONOOOONOPOOONPOOONOOOPOPPPQPQRPQRRRRSTTSTSRRQQQOONPNMMMLMMMMKLKJKJKLMMOPQRSUUWWYXYZXYWVVUTSSRRTRRQRQQPQPQQRSUUWWXXXZYYYXWVUTSSRQQQQQPRQRRRRRTSUVVVWVWVVTUTSTSSRTSTTUUTVVVUTSQPOOMNNNMNNOOPPOPPPQPPONNMMJIJJJJJLMOOOQRQQQSSSRSRQQRRQQQRQQQPPPOPPPPOOOOOOOOOPOONOOOONOOOOPOOOPPOPOOPOOOPOOOPPQPQPQRQRSRRSSSRRSQPQQOOONONMMMMLLMKKKJJKLMMNOQQSTUVWYYYYXXXWVUTSSRRSRRPRPPQOPPRSSTUVXWXXYYYYXWVVUSSQQPQQPPQQPPQQRRTUVWVXWVVTTTTTRRRSSSTTUUUUVUTSSQPONNMMNOOPQQQQRQQQQPPPOONMLLKKKKKLMOOOQRRSSSSRRRRQSQQQQQQQQPQQPPPPQOPPPOOONOOOOONONONOONPNOOOOONOOOPOPOPPPPPPPPPQQQQQQQRRSSRSSRRQPQOOOOONNNMLMLLJKJKKLLMNOQQSSSVVXYYZZYXWVUUSTSRQRRQQQQQPPPQPRSSTUVWWXYYXYXWVVSSQRQPQQQQPPPPQQQRSTTUVVWUUTTTSSSRSSRSSTUUTVUTTSQQPNNNONOPPPQQRRSRSSQRRQQPONNNMLLMMMLNOPQQQRSRRSSRRRRRRQRPQPQPQQPPPPOQOPNPPPNNNNNOOOOPOOOOPOOOOPOPOOPPONOPPPPOPQPQQQPQRQRQQQQQRQQQQQQPOOONMNMLNLKKKKJKKLLMNPPQRTUWWXXZYZYXXWVUSTSSSRRQQPQPQPOOQPQRRSTUUWWWWYWXWUTTRRPPPPOOPOONPOOQRSTUVVVUUUTTTSRRRRRSSSSTTUUTTRRQPPPOOOQPQRRSSTTTSSTSRRRSPPPPOMONMOOOPPPQQQRRRRRRSRQRQQQQQRQQPQPPPPOPPOPOPOONNOOOONOOOONONPOOOOOPOQPPOPPPPQPOPQQPQQQRQQPQPQPPQQQQPQPQPPOPNNMMMLLKKKLKKLLNOPPRSTUVWYZ[ZZZYYWUVUTSSSRRRRQPQOOPNOOPQQPRSSUVWWXXXVUUTRQQPPPONONNMNOPOPRSTTUUTUSSUSSSSRRSRSSTUUUTTTSRPOQOPPPPRRSTUUUTUVUTTTTTSRRRRQQPPPPOPPOQQRQQRQRSQQSRQQPQQQQPQPOPPPPOPOOOPOOONOOOOOOOOPONOPOOPNOOOOOOPNPOPOPPPPPQPPQQQQQQQQOPPPPRPQQRQPPQPNOMMMMMLKMKKLLMMNQQRSUVWXYZZ[Z[YYXXUTSSTRRQRQQQPONOONNNONOPRSSUWVWWXWUTTRQQPPPPPOMLMNMNOPQSSSUTTSSSSSTRSRRRSSSTTTTSSSSRQPPQPPQQRSTUUUVVUVVUUUVUUUUUTTSSRQQQQQPQQQPRRQQRRRQQRQQQQQQQQPPPQOOQPOOOOOOOOPONONOOOPOOOPOPOOOONOOPOPOPPPQQQQPQPPPQPQQPPOPOPPPOPPRRRRQQPPOOOMMMMKKKKLMNMOPQSTUVVYY[Z[[ZZYXVUUSSSSSRQQQQPPONNMMMMMNOPRSTVWWWVUVTTSQQQPONNNMMLMMNNPQRSSSSSTTSRRSSRRRSSTSSSSTSSSRQPQRQQRRSTTTVVVWVVVWVVVVVWVWXWUUTTSRRPPQQPQPPRPRQQRQRQQRQQQQQPQPPPPPPOOONOOOOOOOOONNPPOOOOPPOOPPOPPPOPPOPPPPOPQPPQQQQQPQPOPPONNPPQQQRQRRQQQOOONLLLKLLLLMLNOPRSSUVVXYY\\Z[ZZWWVUUTRRSSQQQPOONMLLLLMMMNOQRSVVWWWWVVTSRRPPONNMMMLLLMMOOPQRSRSRRRRRSRSRQRRSRTSTSSQQRQPPQRQSSSTTUVVWXWXWWWXXWYXXXYXWWVWUTSSRQQPPPRQRRRRRRRQRRQRQQQPPPPPOPPOPOOONONONOOOOOPNOOOOPOOPOOOOPPOPPPPPPQPQQQQPPRPQPQPOOOONNOPPRQRRSSRRQPPONMLLLMLLLMNNOQQQTTVVXZZ[\[[ZYYVVUTSSSRRRRPPPNNMMMLLLLMNOPSSUVWWXVWUTSRQQPOONMKKKKLLLMOOQQQRRQRRQQRRQQRRSRRRSRRRQQQQQQRRRSSTTUVWWWWXXXXYYYYYXYZ[ZYXXWVTTRSSRQQQQQQQRQQRRRQRQQQQQQQPQPPPPONOONOOOOOOPOOOOPOOPPONPPOOPOOPPPPPPPPQQPQPQQQPPPQQPPMNNNNOOPQSSSTTRRQQQPONNNLLMMMLMNOPPQSSUVXYZ[\[[ZXXVVUTSSSSSQQQOPOONMMLLLMMMOQSSTVWWXXXUUTRRPQONMLLKJJJJKLLNNOQPQRQRQQQRQSQRSQRQRRRSQQQQQQPRSRSUTUVUVVWXWXYZZY[[[[[[[ZZYYWWTSTSRRQRPQQRQQRSRRRQQQRQPPPPPPPPOOOOOOOOOOOONONOOONOOPPPOOOPOOPOPPPOQPPQPPQQQQRPQQPPOONNNMONOPPSSTTSSSSRPPPNNMMMMMMMMNOOPQRRTVWXYZZ[ZZWWWVUTTSQRSRRRQQOOMMMMMLMOPQRSUVVXXXWXWUTSRQPNNNKKIJIIJKLLLNOMOOPPPQQQQRQRSRQRQRQQQQQQQRRQRRSSTTUVVWUWWWXXYZZ[\]]^]][[Z[YXVVTSSSQRRRQRQRQRRSQRQQQRQPQPPPPPPOOOOPOPONOOONOOOPNOOOOPONOOQPPOPPOPPOQPPPRQPQPPQQPPONNNNMMMOPQSSSTUTTRRRQPOOMNMLMMNMNNOPQRSSTVXXYYZYXYWWVTTSSSRSQRRQPPOONNNMNNOPRQUWWXYYYYWXVUSSQPONMLKIJIHIIJKKKMLMNOOOPQQQRQRRQRRQQQPQQQRQRPRRSSSTTUTTTVVVWXXY[[\]_]_^]][\[YZWVVTSSRRSSRRRRRRRQRQRQQQPPPPPPQOOOOOOOONONOONOOONOOOOOOOPOPPPPPPPOPPPQQQQPPQQQQQPPQPOONNLMLMNOQRSTUUUUTRRQPOONNMNMNMNNONOOPRRTUVWXYYYXWVVTTSSRRSRQQSRRPQPOONNPPQQSTVWXY[ZZYYXWUTSQPONMKKJIIHIHIJJKLLMMMNNQOQQQRQQRRSQQRQPPPPRQRQRRSRSTTTUTUUVWWXYZ[^^^`_^^]]\\[YYWWUUUTSSRSRRRRRRQQRRPQQPPQPPOPPOPOPOONOOOOPNPONOOOOPNOOOOOPPQPPPPPOPPQPQRPRQQQRRQQONONMNLLMNOPQSSTTUUTSRQOPONNNMMMNNNNNNOOQQSTUWWXXXWVUUTTSSSSSRSRRQRQRQPPRQPQSSUVXXYZY[[ZXYWWUSRQONLKJIIGHHHIHIHJKKLMNNPPQPRQQRQRRQQQQQQPQQQQRSRQSRSSRRTTSTUWYZ[\]__``__^_\][Z[ZYWWUUTTTRSRRRRQRSRQQQRQRPPQQPQPPOOOOONOOPNNNOOOOOPPPOOPOOPPPPQPPPQQQPRQPQQQQQRQQOPOONMMLMLNNPQTSTUUTUSQQPOOOONNMMLLMMMMNNNPRRTUVWXVVVVTTTTSRRRSRRSSRRRRQRRRTSTVWXYZ[ZZ[[ZYYXVVTSQPNMKKJIHIHIHHHIHHJKKMNOOQQRQRQQQQRQRQQQPPQQQSRSRSRSSRRRSSSUWXZZ\^__`_``__^]]\[[YXXWVVTSTSRSRPRRQQQQRQQQQQQPOQPPPOOOOPOONNOPNOPPPNOOOOPPPPPPQPQQPQQRPQQQRQRQQQQQQPOOOMMLMLNNPQRTTTUTSRRRQOOOOMMNNNNNLLMNNMOPQSTUUUUVUUTSTTSSRRSRSRRRSTSSSSTUUWVWXYZ[\[\[[YXXVVTSRPOMMLJKJHIIHHHGHIHJJLMNOPPQRRRRSQQRQQQQPPQRRSSSSQSRRRQRRRTTVXYZ\]`_```a_^^]]\\[[YYXVUUTTSRRRSQSQRQQPQQQQPPPPOPPPOPPOPOOPOONOOOOPOOOOOPPPPPQPQPPQPQQPQPQRRRRRQRQQPPNMNLLMMMNPPRRSTTRSRRQPPONONMNMMMLLLMKMMOPPRRSTUTTUTSTTRSRRSRRQSSSTSTTTUVVVXXXYY[Z[[[ZYZYWVTSSRPONMLLKKJIHHHHGHHHIJLLPPQRQSRRRSRQQQQQPQPQQRTRRRRSRRRQQRRSTVXY[]]^__``^_^]^\]]\\\ZXYVUTSSSSSSRRRQRRQQRRPRPPPPPOPPOPOPOOOOOOPOOOOPQPPPPPPPPPPQPPOQRPRQRQRQRQQRQPPPPONMMMLLMMOOQRSSSSRQQPOOONNNNMNNLLLLKJLLLMPPQRTSSTSTSRRSRRRSRRSSSTTUUUVWVXXXYZYZ[[ZZZZZWWVUUSSRQQPNNNMLLKJJHIIGHIIJLMOPOQQRQQRRRQQQRQPQQQRRRSSTTSSRRQQRQRSTWY[[]__^__^^_]]\\]][[ZYWWWUTSRRRRRRRRQQQRQQQQQPPPPQPPPPOOPOOPONPPPPPPPPPPPPPOPPPPQQQPQQQQRQPRRRQRRQQPOONMMLMLMNNPQQSRSRSRPOOOONMNMMNMLKKIJJJJLLNNOQQRRSSSRSSQSSRRSRTSSTUVVVVWXXYYXYYXYYZYXYXWVUUTSSRPQQPOPNNNMLKIIIHHIIKMMNOPQQRRRRRQQQRRRRRQRRRTSTTTTTTRQRQRQSUVYZ\]_]^^^^^]\\]\\\[[ZYYXVVTSSRRSRQQQRQQQQQRRQQQQQPPOQPQPPOPONPOPOOOONPOOPQQQQPQQQQQRQQQQRRRQRQSRRQQPPPNMLMMLLNNOQPQQQRPPPOONNMNNMMLMKJKJJIIJJKLNOOPPRRRRRRSSSRRRRTSRTUVVVVWWXXXXXXXYXXXXXXWVTTTSSRRQPPQQQQPQNNLLKIHIIJJLNOOQQQRRRSRRSRRRRSPSRRSUTUUUVTSRRRPQQSTVXY[\]^^^]\\\[\[[[]\\[ZXWWVTTSSRRQRRQRRRRQRQQQPQQPQOQPPOOOOPPOOPOPOOPQPPOPOPQOQPQQQQQQRQQQRQRQRRQRRQPQONNNMMLLNOOPPQQRPPQPOONNMNLMMKKKJJJHIIJIJKLNMPPPRQRRQRRSRSSSSSTSTUVVWXWXWXXXWWWVXXVVUUUTSRRRRRRRRRSRRSRRPOMKJJIJJKLNOPQQRQRSRRSRRSRSSRTSTUVVVVVUUSSQQPQQRTVXZ\[]^\\\\[[Z[[Z[[[[[ZYWVUTSSSRRRRQRRRQRQRRPQQQQQPPQQOPPOOOOPPPPOOPPPPPOQPQQPQPQPPQQQRRQRPRRRRQQRRQQPPPOOMMNNNNNPPPOPQPPPNONNMMMLKLLJIJIHHHHIIJKMNNPPPQRQRRRSRSRSRRTTUUVWXWWWXWWVUVVTVUUUUTSRSRQQQQRRSTTVUUTSSQPMLKJJJKMMMOPQQRRSRRRRRSRRRSTTVUWWVWWUTUSQQPOOSRUXYY\\\[\[ZYYZYZZ[Z[[ZYYXVUTTSSSRQSRRRQRRQQQQQPRPOQPPPPOQPOPOPPOOOPPQPPPQQPPQPPQQRQQRQRRQRSRRQSQRQQRQQQPOOOOMNNOOOQQPPPPOOONOMNNMLKKJIJIIHHGHIIJJLMNOOPPRQRSQQRRSSSSTTTUUVWWWWWWWVUUSTTTTSSSSRQQPQQRRRTTTVWWVUTRPOMKLKKLMMPPQPQRRRRSSRSSSSTTTUVVWWWWWWUTSRPOPOPTUVXYZ[[[[YZXXYYZZZ[ZZYYXWVUTSSSRSRRQRSRQRRQQQQRQPPOQQPPPOPPOOPPPPPPQPOPQQPQPPQQPQQRQQRRQQRRRRSSRRRRRQQQPPOONNNOOPOPPPPRPPPONNNNNMLLKKKJIHGHGHIHIJKLNOPPQPRQRRQRRRSSSSTTVUVVVXWVVUVTSRRRSSSRSRRRQPPQPQRSUVVXXWVVTRONMKLKLMNOPPRRRRRRRRSSSSTUTUVVWWXXYXXUTSRQNPOPSTVWZZ[[YZYXWWWWXYXYYZYXWWVUTSSRRRSRRQRRRQQRRQQQQQQPPPPPPPPOPOOOPPQPPPOPPOPPQPQQQQQQRRQRRRQQRRRSSRRRQQQQPQOOONOPPPQRPQPQQQOOPPNNOMMLLKJIIIHHHHIHHJLLLMNOPPQRQRRRRSRSTSUSTUVVWVWVVTTSRSRSRRRRRQRPQQOPPQRSUVWWYXWVTSPNMMMLLMNOPPQRRRSRSSTSSSTUUUWWXXYYXXWWTSRPOOQPRUVWYZYYYXXVVVVUWWWXYYXWWUTTTTSSRRSRRSRRSQSRRQRQQQPPQPQPQQPPPPOQOPQOPQPQQPPPQQPPRQQQRRSQQRRRRRRRRSQRQQQQPPPQOQPPPPQQRRQRQQQPQPPOOMMMLKKJJIIHIHIHIKJKLMONOPQQQQRRQRRRSSSTTUUVVUVUUSSSRRQQQRQRQQPQPNOOOPQRTUVXXYXVURQNMMLLLMMOPQQRRQRRSSSSTUTUVVWWXXYYYXWVTRRQOOPQSTVXYYZYYXWVUTUVVVWXXXXXWVUUSSRSRRRRRRSRRRRRRRQRQQQQQQPPPPQPPPOOPQPPPQPQPQPQQQPRQQRRRRRRRRSRRRSSSRRRRRRQQQQRPQQQRSRRRRSRRRQQQQRPPMMMMLLJJJJIIIJIIJJKMMNNPPPQQRQQRRRSRSSTTUVUVVUTUSSRQQQPQQQQQQQQPOOOPPQQSUUVWVVVTSQPMMMMNONOQQQQRQRRRSSSTTUVVWWXYZZZYYXWVTRPOPPRRTUXZYYXXWWUUUSUUUVVWVVWTUUTTSRSRSSRRRRRRRQRRQRRQQRQPPQQPQQQPPPPQQOPQQQQQQRQQPQQQQQRSQRSRSRRRRQSRSRRQQRQQQPQQQRSRRSRSSTSSSSRQRQQOONNMLLLLKJKJIJJKJKLLMNNPPPQQRRRRRRSSSSSTTUUVTUTTSRQQQPQPQRQQQRQPPONNOQQRTUUVVUUTSQPNNNMMNNOQQRQRRRRSSSTTUUWVXXYYZZYZYXVUTRQOPQQSUWWYYYYXVUUTSSTUTUVUVVWUTUSTRTSSRSSSSRSRQRQRRRQRQQQRPQPQQPPPPPPPPQPPPPQQQPRPQRSRRRQRRRRRRSQQRSRRSRRSRQRRRQRSRRSTTTUUSUTUUSUTSRRQPPONNMLMLKLKJKJJKKLLMNOOQQQQQQRRRSSRSSSSTTUTUTTSSRQQPPPRQQRQPQQOPNNNOPPQSSTUTUTSRQPNNNONOOPPPQQRRRSTRTTUUWWXXYYZZZYYYXUVSQQQPQRSUWWYYXXWUTTSRRRRTUSTUUUTUTSTSRRRRRRSRSSQRRRRQRSQRRRQPPPQPQQQPQPQPPQQPPPQQRQQQRPRRRRRRSQRRRRSRRRSRRSRRRRQQRRRRTTUUUVVVUVVVVVUTSTRRPPOONMMNMLLLKKKKLLLNNOOPQQQQRQRRSSSSSSTTTTUTTTSSRRRRQQQRQQQRQQQPONNNOOPPQRSSSRSQQPONNMNONQQRQQRRSRRUSTVUVWXZYZ[ZZZYYWWUTRQQPQSTUWXXYXWVUTSRQRPRRSSTTTTTTSSSSRRSSRQRTRRRSSRQRRRRQQQQQQQQQPOQQQPQPQQPQQQQQQQPQRQRQRRRRRRRRSSRRSRRRQRRRSRRRRRSTTUVUVWWWWWWWWUVUUSRRQPOPOOONNNMLLLLLMLLONOOPPPQQQQRRRQRRTTSTTTTTTUTSRRRQQQRRRSSRPQPOOONNOOPQPPSRSQRPPPNONNNOOPQQRRRSRRSSSSVVWXXYZZ[Z[ZYYXVUTSRRRSTTVWYYZXWWUSSQQOPQQRRSSSRTTSSSSRSQSSSRRSSSRRRRRRQQQQQRQQQQQQQPPQQPRQQQQQQQQQQQRQRQQRQQRQRRRRRRSRRRQRRQSSRSRSSUUUUWXWXXWXXWXVWVVVUTRRRRQPPPOOONLMMMMMMNONOPQPQRRRRQRRRRRSRTUTUTUTSSRRRQQQRQRRSRSSQQOONNNNNOPPQQQQQQRQQPOQOOOPPRQQSRSRSSSTTVVWXXZZZ[Z[ZYYWWUTSSQRRTUUXXYYXWVUSQQOPOOPPRQRSSRSRSSRRSRSSSSSRRQRRSRSRRRRRRQRQQQPQQQQQQPQQPQPPRQQQQQRQRRRRRSRQRQRRRRSRQSRQSSTRRSSSTTVVVXYXXYYYXXXWXXWWVUTRRSQQRPPPPOONNNNNNOOOOQQRQRSRRRRRSRRRSTSSTTTSSSQRQRRRRRSSRTSRRQQOOOOOOOPPQQQQQQRQQPQQPQQQPQPRSSRSRTTUUUWWYYZZZZZZYXXXWVUTSSSTUVWYYYYYVWTSQPPONNPOOPQRRSQRRRRRRRRSRSSRSRRSRRRQRQRQQQQPQQQQQQPQQQRQPPQQQRQQQRRQRRRQRRQRRRQSSRRSRSRTRRSSSSTTUUWXXXYZYYZYYYYYYXWWVVTSTSRRRQRQQQPOONOOOPPPQQRRRQSQSRRRRRSRSTSTTUSTSSRQQQQRRQSSUSTSSSQPPQPPPQPQQQQQRSRRRSSRQQQRQQRRRRQRRSSUUVWWYYYZZYYYYYXWXVUTTSTUTUXXZZZYYVTSQOONOOOOOPPQQQSRQRRSRRSSRRRRRSRRQQQRRSRQQQRQQRPQPPPQQRQQQQQRQQQQRRRRRQRRRQRRRQRSRQSSSRRSSSSTTUUUVVWXYYZZZ[Z[YZZYZYXWWWVTSTRSSRRRQPPOPOPPPQPPQRQQRSRRRSRSRRRSSRTSTTTSRRQQQQPRRRRTSUUTTTSRPRQQQQRRQRRSSSSTTTTTRRSSSRQRSSSSQSSTUWWXXYYYZXXYXWWWVUUTTSTUUVYYZZZYXUSSPONMNMMMNNNNPQQQQRSSSRSRRRRSRSRQRRRQSRQQQRQRQRQQQPPQQQQQQQQQRRRPRQRRRRRRQRSRSRRRRQRRRRRSSSSTUUWWWYYYZYZZ[ZYZZZYYYXXWWWWVSUTSSSRRRQQQQQPQPRQSRRSSRSRSRRSRQSSTSSSSSSSSSRQQPPPPQRSTUUUUVTUTSSRRRRSSSTSTTTUUUTVUTTTSTSSRRRSSSSSUTVWWYYZYYYYXWWVUVUTTUUTUVXZYZYZYXVTQQPNMLLMLMLMNNPPQQRRQRTRRQRQSRSRRRSQSQQRQRRQQQQQPRRRQQPPQQQQQQPQRRQRQRQRRRRRQRQRQRQRRRRSRSSSTVVWWXYZ\[[[\[Z[[[ZZXYYYXWXVVVVTTTSSQRQQPRQQRRRSSTSSSSRSRRRRQSRSSRSSTSRSSQQPOOOOOPQRSUVVVWWVVUUUTTUTTTTUUVWWWXXXWWVUUUSSSRRSRSSSTTWWWXYYZXYXVVVVVUUTTTUUUWXYZ[[ZXXVTSPOMLKJKKKLMMMOPPQRRQRQSSRRRRSSQRQRQRQRQQQQQPRQQRPQQPRPQPQQPQQQQRQRRRQQQQQRRRRRRRRRQRRRRSSSTTVVWYYYZ\[[\\[\\[[[ZZZYXXWXVWVUUUSTSRSRRRRRSRRRSTTTTSSSSSRRSRRSSRTSSSSRRRQQOONNOOQQSTVWWWWXXXXWWVUVUVUUUWWWXXXYYYXWVUTTRSSSSRRSSTUVWWWXXWXWVVUUUUTUSUUUUVWXYYZ[ZYXVTRPNMKJJIKJJJLMNOPPPQQQRRRRSSRSRSRRRQRRSRQQQQQQRQPQOQQQQPQRQPPRRRQQSPRRRRRQRRRRRRRSQRRRRRSSTTVWXXZ[[\\]]]\\\\[\ZZYZYYXWWWVVVUUTTTSSRQRRRSRTSUTTTUTTSSSSRRRRSSSSTSSRSRRRNNNNNMNOQRTUWWYYYYYYYXVXWWVWWWXYZYZ[Z[[YXWVTTSRSSSSRSTTUVVVXWXXWWVUUTTSTUTVTUUVWXZZZ[[YXVTROMMLJIJIJJKKLMNOOQQQRRRRRSSSRRSRQRRRQQQQQRQQRQQQPPQPQQQQQQRRQQQQRRQRRPRRQRQRRRQRQRRRSSRSTTTVXYYZ[\\\]^]]]]\[\ZYYYXXWXVVVUUUTTTSTRRRSSSRSTTTSTTTTTSSRRSRRSSRRSRRRSRRQPONNMMMNPRRTWXXZZZ[\[ZZYZXXXWWXYYYZ[[[\[YYWVVTTRRRSTSRSTSTVVWWWWWWVUTSTSSUTUUUVWXYYZZZZYWUTROMKKIIHHIHJKLMMOQPRRRQSRRRSQRQRRQQQQRQQQQRQQQPQQQQQQPQQQQQQQQQQQPQRQRQRSRQRRQRQQQRRRRRSSTTUWWXZ[[]]^^_^^^^\\[[ZZYXXVVVUVUUVSTSSTSRSSRSSTSSTTTUSTTSRRRSSRRRSRSSSSRRQQOPNNNMMPORRTVWZZ\\\]]\\[ZZXXWWXYYY[]\\]\ZZXXVTTSRRSRSTSSTUVVVWVWXUVUTRSSTTTTUVWXZXZ[[[ZYXUSQPNLKJIIIJJJJLLNNPOQQRRRRRSRRSRRRRQRRRQQQRQQRQQPQQRPQQQQPQQQPQPPPQQRRQQQRRRRQRQQRRRRRRSRSSTUWWY[[]]_^^_^_^^\\\ZZYYXXWWVVVUTTTSSTRRRSRSSSTTTTUTUTSSTSRSSRRSSSSSRSSRRRPONNMLMNOPRSUXYZ[]]]]]]\\[YXXXWVYZZ[\\]]][ZYXUUUSSQRSRSTTTUVVVVVVWUUUTSSTSTUVWWXYYZZ\\[ZYXVSQPNKLJIIIJJKKLMNOPPQRQRRRRSSRRRRQSRRRQQQRQQQQPQQQQRQPQQQRRQQQPQRQQQRRQQQSQRRRQQPQRQQRSRRRTUVVXY[\]^__`____^]][[ZYXYVVUUUUTTTSTRRRSRRRSRSSSSRSSSSSSTRRQRRRSSRSRSQSRRRQPONNMMNNPRTVXY[\\]]_]_]\\ZXXWVXYYZ[]\^][[[ZXVUTTSSRSSTTSTUUUVWWVVVTTSSSTTUUVWXXXZ[[\\\[YWVTQPNLLJIJIKJLLMNNOOPPRRQSSRRRRRQSQRQRRRQQQRRPRQQQQQOQPRRQQQPQQQQQQQPQQQQRQPQRQQQQQRRQRRRRRTTVWXZ[]]__^_`___^]]\[YXXWWUTTTSRSSRSRRRQRSRSSSSRSRRSRRSRRRSSRRRSSQRRRRRRRQPOOMMMNMPQRTUXZ[\^^_^_^]\[YXXVVVWXYZ\\^]\[YYXVTUSTSSQRSRSSTUVVXWWVVTTTTTTTTVWWWYZZ[\[\][ZXVURONMKKKJKLLLMOOOQQQQRRR